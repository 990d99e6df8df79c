########################################################
 ##################################################2 ##
################1 1 ##############################()1 ##
 ################1 2 ############################1 1 ##
##################2 1 1 1 1 1 2 ################1 1 ####
 ################1 1 1 1 1 1 1 1 1 2 1 ######1 1 1 ####
##################1 1 1 1 1f1 1 2 1 1 1 1 ##2 2 1 ######
 ##1 1 ##########1 1 1 1 1P1 1 1 1f2 1 1 1 1 1 ########
####1 1 ########1 2 2 1 2 1 1 1 1 2 1 1 2 1 ############
 ####1 2 ########1 1 1 1 1 1 1 1 1C1 1 1 1 ############
######1 1 ######2 1 1P2 1 1 1 1 1 1 1C1 1 1 ############
 ######1 1 1 ####1 1 1 2b1 1 1 1 1 1f1 1 1 1 ##########
########1 2 2 1 1 1 1 2 1 1 1P1 1 1 1 1 1 1 1 ##########
 ##########2 1 2 1 1 1 1 2 1 2 1 1 1 1 1 ##1 1 ########
######################1 2 1 1 1 1 1 1 1 ####1 1 ########
 ############################################1 2 ######
########################################################
