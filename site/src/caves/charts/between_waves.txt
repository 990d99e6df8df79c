##########################################################
 ########################################################
##################################################1 1 ####
 ############################1 1 1 1 ##########1 2 ()1 ##
####1 2 1 1 ############1 1 1 1 1 1 1 1 1 1 1 2 1 1 ######
 ####1 1 1 2 1 1 ##1 1 2 1 1 1 1 2 2 1 1 1 1 1 ##########
##########1 1 1 1 2 2 1P1 1 1 1f1 1 1 1 1 ################
 ##############1 1 1 1 1 1 1 1 2 1C1 1 1 ############1 ##
##############1 1 3 1 1 1 1f1 1C2 1 1 1 1 ########1 1 1 ##
 ##############2 1 1 1P1f1 1 1 1 1 1 1 1 ########2 1 1 ##
##############1 2 3 1b1 3 1 1 1 1 2 2 1 ######1 1 1 ######
 ##############1 1 1 1 1P1 1b1 1P2 2 1 1 1 1 1 1 1 ######
##############1 1 1 2 1 1 1 1 1 1 1 1 1 1 1 1 1 ##########
 ##########1 1 1 1 2 1 1 1 1 1 1 1 1 2 1 1 ##############
##1 2 1 1 1 1 1 ##1 1 2 1 1 1 1 1 ######1 1 ##############
 ##1 1 1 1 ##############################1 2 ############
##########################################################
