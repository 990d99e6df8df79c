##############################################
 ##1 ########################1 ####1 ########
##1 ()######################1 1 ####1 ########
 ##1 1 ####################1 1 ####1 1 ######
####1 1 ######1 1 1 1 1 1 1 1 ####1 1 ########
 ####1 1 ####1 1 1 1 1 1 1 1 ####1 1 ########
######1 1 1 1 1 1 1 1 1f1 1 1 ##1 1 ##########
 ######1 1 1 1 1 1 1 1 1P1 1 1 1 1 ##########
##########1 1 1 1 1P1 1f1 1 1 1 1 ######1 1 ##
 ########1 1 1 1 1 1 1 1 1 1 1 1 ######1 1 ##
########1 1 1 1 1 1 1 1 1 1 1 1 ##1 1 1 1 ####
 ######1 1 ##1 1 1 1 1P1b1 1P1 1 1 1 1 ######
######1 1 ####1 1 1 1 1 1 1 1 1 1 1 ##########
 ####1 1 ############1 1 1 ##################
##############################################
