########################################################
 ##########1 1 ##########################################
############1 1 ########################################
 ############1 1 ######1 1 1 ######################2 ####
##############1 1 1 1 1 1 1 1 1 1 1 2 1 ##########1 1 ##
 ##############1 1 1P1 1 1 1 1 2 2 1 2 1 1 ####1 1 1 ####
####1 1 1 1 1 1 1 1 3 1 2f1 1 1 2 1 3 1 1 2 1 1 2 ######
 ##1 1 1 1 1 1 2 1 1 1 2 1 1P1f1 1 1 1 1C2 1 1 ##########
################1 1 1 3 1 1 1 3 1C1 1 1 1 1 1 ##########
 ################1 1 1b1 1 1 1f1 1 1f1 1 2 1 1 ##1 1 1 ##
################1 1 1 1P1 1 1 1 1b1 1 1 1 1.1 1 1 1 1 ##
 ##############1 1 1 1:1 1 1 2P1 1P2.1 1 1P1 1 1 1 ######
############1 1 1 1 1 1 2 1 1 2 1 1 1 1 1 1 1 ##########
 ########1 1 1 ####1 1 1 1 1 1 2 1 2 1 1 1 1 ############
########1 1 1 ########1 1 1 2 1 1 1 1 1 1 ##############
 ####1 1 1 ##############################################
####()1 ################################################
 ##1 2 ##################################################
########################################################
