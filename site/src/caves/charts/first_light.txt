################################################
 ################################################
####1 ()1 1 ####################################
 ##1 1 1 1 1 1 1 ######1 1 ######################
############1 1 1 1 1 1 1 1 1 1 1 ##############
 ##1 1 1 1 1 1 1 1 1 1 1 1 1 1 1 1 ########1 1 ##
####1 1 1 1 1 ####1 1 1 1 1 1 1 1 1 ##1 1 1 1 ##
 ################1 1 1 1P1 1 1 1 1 1 1 1 1 ######
##################1 1 1 1 1 1P1f1 1 1 1 ########
 ##1 1 1 1 1 1 1 1 1 1 1b1 1 1 1 1 1 ############
####1 1 1 1 1 1 1 1 1 1 1 1f1 1 1 1 ############
 ####################1 1 1 1 1 1 1 1 ############
########################1 1 1 1 ##1 1 ##########
 ##################################1 1 ##########
################################################
