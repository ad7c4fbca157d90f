   #     ######     ####   #####    #######  #######    ####   #     #   #####        #   #     #
   #     #     #   #   ##  #   ##   #        #         #   ##  #     #     #          #   #    #
  # #    #     #  ##       #    ##  #        #        ##       #     #     #          #   #  ##
  # #    #    ##  #        #     #  #        #        #        #     #     #          #   # ##
 ## ##   ######   #        #     #  #####    #####    #   ###  #######     #          #   ###
 #####   #     #  #        #     #  #        #        #     #  #     #     #     #    #   #  #
 #   #   #     #  ##       #    ##  #        #        ##    #  #     #     #     #    #   #   #
#     #  #     #   #   ##  #   ##   #        #         #   ##  #     #     #      #  #    #    #
#     #  ######     ####   #####    #######  #          ####   #     #   #####     ##     #     #

#        #     #  #     #    ###    ######     ###    ######    #####   #######  #     #  #     #
#        ##   ##  ##    #   #   #   #     #   #   #   #     #  #     #     #     #     #  #     #
#        ##   ##  ###   #  ##   ##  #     #  ##   ##  #     #  #           #     #     #   #   #
#        # # # #  # #   #  #     #  #     #  #     #  #     #  #           #     #     #   #   #
#        # # # #  #  #  #  #     #  ######   #     #  ######    #####      #     #     #   ## ##
#        #  #  #  #   # #  #     #  #        #     #  #   #          #     #     #     #    # #
#        #     #  #   ###  ##   ##  #        ##  ###  #   ##         #     #     #     #    # #
#        #     #  #    ##   #   #   #         #   #   #    #   #     #     #      #   #      #
#######  #     #  #     #    ###    #          ### #  #     #   #####      #       ###       #

#     #  #     #  #     #  #######    ###       #      #####    #####       #    #######    ####
#     #   #   #    #   #        #    ## ##     ##     #     #  #     #     ##    #         #
#     #   ## ##    ## ##       ##    #   #    # #           #        #     ##    #        #
#  #  #    # #      # #        #     #   #      #           #        #    # #    ######   #
## # ##     #        #        #      #   #      #          #     ####    #  #          #  ######
 ## ##     # #       #       #       #   #      #        ##          #   #  #          #  #     #
 ## ##    ## ##      #      ##       #   #      #       ##           #  #######        #  #     #
 #   #    #   #      #      #        ## ##      #      #       #     #      #    #     #  #     #
 #   #   #     #     #     #######    ###     #####   #######   #####       #     #####    #####

#######   #####    #####                                 #        #      #####
     ##  #     #  #     #                                #        #     #     #
     #   #     #  #     #                                #        #           #
    ##   #     #  #     #                                         #         ##
    #     #####    ######                     #####               #        #
   ##    #     #        #                                         #        #
   #     #     #        #
  ##     #     #       #               #
  #       #####    ####       #       ##                          #        #
