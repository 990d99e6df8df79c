########################################################
 ######################################################
##############################################1 ()1 ####
 ############################################1 2 1 ####
##########################2 1 1 1 1 ########1 2 1 ######
 ################1 1 1 1 1 1 2 1 1 2 ######1 1 ########
##############1 1 1 1 1 1 1 1 1 2 2 1 1 1 1 1 ##########
 ##########1 1 1 1 3 1b1 1P1 1 1 1 1 1 1 2 ############
##########1 1 1 1 1 1 1 1 1 1 1 1P1 1 2 ################
 ######1 1 1 1 1b1 1P3 1f1:1 1 2 1 1 2 ####1 2 1 1 1 ##
########1 1 1 1 1 1 1 1 2P3 1 1 1 1 2 1 1 1 1 2 2 1 1 ##
 ######1 1 1 1P1 1 3 1 1f1 2.3 1 1 1 1 2 1 ############
######1 1 2b1 3 1P2f1 1 1 1 1 1 1P1 1 1 ################
 ######1 1 1 1:1 1 1 1 1 1 1 1 1 1 1 1 1 ##############
########1 1 1 1 1f1 1 1 1P1 2 1 1 1 1 1 1 1 2 ##########
 ##1 1 1 1 1 1 1 1 1 1 2 2 1 1 2 1 1 ####1 1 1 1 ######
##1 1 1 1 ##1 1 1 2 1 ######1 2 1 ##########1 1 1 1 ####
 ##1 ##########1 1 ##############################2 1 ##
########################################################
