####################################################
 ####################################################
####1 1 ################################2 1 ##1 1 ##
 ##1 1 1 ####################1 ######1 1 1 ##1 1 ####
####1 1 1 ######1 1 1 1 1 1 1 1 1 1 1 1 ####1 1 ####
 ####1 2 1 ####1 2 1 1 1 1 1 1 1 1 1 1 ####1 1 ######
########1 1 1 1 1 1 2 1 1 1P1 1 1P1 1 ####1 1 ######
 ########1 1 2 1 1 1 1 1 1b3 2 1 1 2 1 ##1 1 ########
############1 2 1 1 1P3 1 1 1P1 1 1 2 ##1 1 ########
 ############1 2 1 3 1 1 1f1 1b1 1f1 1 1 1 ####2 1 ##
##############2 1 1 1f1 1 1 1 1P1 1 1 1 1 1 1 1 1 ##
 ############2 1 1 1 1 1 1 1 3 2 1 1 1 1 2 1 1 1 ####
##########1 1 1 1 1 1 1 1P2 1 1 1 1 ################
 ######1 1 1 1 ####1 1 1 1 2 1 1 1 ##################
####1 1 2 1 ########################################
 ##2 ()2 ############################################
####################################################
