// The tests that read a picture use the font itself, so they'd pass with an E that looks like an F.
// Here each character is compared with a picture of it that was checked by eye. If you change an
// outline, make sure that the new picture still reads as its text before you paste it in.
import shading { black, white }
import vectors { vec2 }
import ./canvas { Canvas }
import ./lettering { Lettering }

fn picture_of(text: Str) -> Text {
  lettering = Lettering(text, 10)
  var page = Canvas.filled_by(96, 16, (_, _) => white)
  lettering.draw(edit page, vec2(0.5, 11.5), black)
  rows = List.filled_by(page.height, y => {
    List.filled_by(page.width, x => if page.at(x, y).g < 0.5 { "#" } else { " " }).join("")
  })

  rows.map(row => row.trim_end()).join("\n").trim_end()
}

test "each character looks like itself" {
  for (text, picture) in specimens { expect picture_of(text) == picture }
}

test "every character of the font has a specimen, and none could pass for another" {
  expect outlines.all(((c, _)) => specimens.any(((text, _)) => text.contains("{c}")))
  expect Set.of(outlines.map(((c, _)) => picture_of("{c}"))).size == outlines.size
}

// The ½ stands for any character that the font lacks.
const specimens: List<(Text, Text)> = [
  (
    "ABCDEFGHIJ",
    """

          #     #######    ######  #######   ######## #######   ######  ##     ## #      #
         ###    ##   ##   ###   ## ##   ###  ##       #        ###   ## ##     ## #      #
         ###    ##    ##  ##     # ##     ## ##       #        #      # ##     ## #      #
        ## ##   ##    ## ##        ##     ## ##       #       ##        ##     ## #      #
        ## ##   #######  ##        ##     ## ##       #       ##        ##     ## #      #
        #   #   #######  ##        ##      # #######  ######  ##   #### ######### #      #
       ##   ##  ##    ## ##        ##     ## ##       #       ##   #### ##     ## #      #
       #######  ##     # ##        ##     ## ##       #       ##      # ##     ## #      #
      ##     ## ##     #  ##     # ##     ## ##       #        #      # ##     ## # ##   #
      ##     ## ##    ##  ###   ## ##   ###  ##       #        ###   ## ##     ## # ##  ##
      #       # #######    ######  #######   ######## #         ######  ##     ## #  ####
      """,
  ),
  (
    "KLMNOPQRS",
    """

      #     ## #       ##       # ##     ##   #####    ######    ######   #######    #####
      #    ##  #       ##      ## ###    ##  ##   ##   #    ##  ###   ##  ##    ##  ##  ###
      #   ##   #       ###     ## ###    ## ##     ##  #     #  ##     ## ##    ##  #
      #  ##    #       ###    ### ####   ## #       #  #     #  #      ## ##    ##  #
      # ##     #       ####   # # ## ##  ## #       #  #     # ##       # ##    ##  ###
      ####     #       ####  ## # ## ##  ## #       ## #   ### ##       # #######    #####
      ## ##    #       ## ## #  # ##  ## ## #       #  ######  ##       # ######        ###
      #   ##   #       ## ####  # ##   #### #       #  #        #    # ## ##   #          #
      #    ##  #       ##  ##   # ##    ### ##     ##  #        ##   #### ##   ##         #
      #    ##  #       ##   #   # ##    ###  ##   ##   #        ###  ###  ##    ## ###   ##
      #     ## ####### ##       # ##     ##   #####    #         ######## ##     #  ######
                                                                       ##
      """,
  ),
  (
    "TUVWXYZ½",
    """

      ######## ##     ## #      ## #     #    # ##     ## ##     ## ######## #######
         ##    ##     ## ##     ## ##   ##    #  ##   ##  ##    ##       ##  #     #
         ##    ##     ## ##     #  ##   ##   ##   #   ##   ##   #        #   #     #
         ##    ##     ##  #    ##   #   ###  ##   ## ##     #  ##       ##   #     #
         ##    ##     ##  ##   #    #  ####  #     ###      ####       ##    #     #
         ##    ##     ##   #  ##    ## ## # ##      ##       ##        ##    #     #
         ##    ##     ##   ## ##    ## #  ####     ###       ##       ##     #     #
         ##    ##     ##   ## #      ###  ###     ## ##      ##      ##      #     #
         ##    ##     ##    ###      ###   ##     #   ##     ##      ##      #     #
         ##     ##   ##     ##       ##    ##    ##   ##     ##     ##       #     #
         ##      #####      ##        #    ##   ##     ##    ##     ######## #######
      """,
  ),
  (
    "abcdefghijklm",
    """
                                                ##                        #      #
             ##                   ##           ###         ##      #   ## #      ##
             ##                   ##          ##           ##      #      #      ##
             ##                   ##          ##           ##             #      ##
       ####  ######    ####   ######  #####  #####  ###### ######  #   ## #   ## ## #########
      ##  ## ###  ##  ##  ## ##  ### ##  ##   ##    ##  ## ###  ## #   ## #  ##  ## ##  ##  ##
           # ##    # ##      #    ## #    ##  ##   ##    # ##   ## #   ## # ##   ## #   #   ##
       ##### ##    # ##      #    ## #######  ##   ##    # ##   ## #   ## ###    ## #   #   ##
      ##   # ##    # ##      #    ## ######   ##   ##    # ##   ## #   ## ####   ## #   #   ##
      #    # ##    # ##      #    ## #        ##   ##    # ##   ## #   ## #  ##  ## #   #   ##
      ##  ## ###  ##  ##  ## ##  ### ##   #   ##    ## ### ##   ## #   ## #   #  ## #   #   ##
      ###### ######    ####   ######  #####   ##     ##### ##   ## #   ## #   ## ## #   #   ##
                                                         #             ##
                                                    #   ##             #
                                                    #####            ###
      """,
  ),
  (
    "nopqrstuvwx",
    """


                                                    ##
                                                    ##
      ######   ####   #####    ###### ##### #####  ##### ##   ## #    ## #   ##   # ##   ##
      ##  ##  ##  ##  ##  ##  ##  ### ###   ##  #   ##   ##   ## ##   ## ##  ##  ##  #  ##
      #    #  #    ## #    ## #    ## ##    #       ##   ##   ##  #   #   #  ##  #   ## #
      #    # ##    ## #    ## #    ## #     ####    ##   ##   ##  ## ##   # #### #    ###
      #    # ##    ## #    ## #    ## #       ###   ##   ##   ##  ## #    ########    ###
      #    #  #    ## #    ## #    ## #         ##  ##   ##   ##   ###    ###  ###   ## #
      #    #  ##  ##  ##  ##  ##  ### #     #   ##  ##   ##  ###   ###     ##  ##    #  ##
      #    #   ####   #####    ###### #     #####    ###  ######    #      ##  ##   ##   ##
                      #            ##
                      #            ##
                      #            ##
      """,
  ),
  (
    "yzßøæœł“”’",
    """
                        ##                                         #    #  #   #     #
                      #####                                       ##   ## ##  ## ## ##
                      #   ##                                      ##   ## #   ## ## ##
                     ##   ##        #                             ##   #  #  ## ##  #
      #    ## ###### ##  ###   ######  ##### ####   ##### ####    #### #  #     #   #
      ##   ##     ## ## ###    ## ###  ##  ###  ##  ##  ###  ##   ###
       #   #     ##  ##  ###  ##  ###      ##   ## ##   ##    #  ###
       ## ##     #   ##    ## ## ## #   ########## ##    ###### ####
       ## #     ##   ##    ## ####  #  ##  ####### ##    ######   ##
        ###    ##    ##     # ####  # ##   ##      ##   ##        ##
        ###   ##     ## #  ##  ##  ## ##  ####  ##  ##  ###  ##   ##
         #    ###### ## ####  ######   ####  ####   ##### #####   ##
        ##                    ##
        #
      ###
      """,
  ),
  (
    "ẞØÆŒŁ–—",
    """
                        #
       #######    #######      ########   ###########   #
      ##    #    ##   ##       ###       ###  ##        #
      #    ##   ##    ###     ####       #    ##        #
      #   ##    #    ## #     ####      ##    ##        # ##
      #  ####   #   ##  #    ## ##      ##    ##        ####
      #   ####  #   ##  ##   ## ####### ##    #######  ###
      #      #  #  ##   #   ##  ##      ##    ##      ###       ####### ############
      #      ## # ##    #   ######      ##    ##        #
      #      ## ###    ##  ##   ##       #    ##        #
      #  #  ##   ##   ##   ##   ##       ###  ##        #
      #  #####  #######    #    #######   ###########   #######
                #
      """,
  ),
  (
    "‘a’ „b“ 'c'",
    """
        #         #             #        #  #      #         #
       ##         ##            #       ## ##      #         #
      ##          #             #       #  #       #         #
      #           #             #       # ##       #         #
      #    #####  #             #####   #  #       #   ####  #
           #  ##                ##  ##                ##  ##
               ##               #    #               ##
           ######               #    ##              ##
          ###  ##               #    ##              ##
          ##   ##               #    #               ##
          ##  ###         ## ## ##  ##                ##  ##
           ######         ## ## #####                  ####
                          # ##
                         ## ##
      """,
  ),
  (
    "0123456789",
    """

       #####     ##  #####   #####       ##    ######    ####  #######   ####    #####
       ## ##   #### ##   ## ##   ##      ##    #        ##          ##  ##  ##  ##   ##
      ##   ## ## ## #    ##       #     ###   ##       ##           ##  #    #  #    ##
      #     #    ##      ##       #    ## #   ## #     #           ##   #    #  #     #
      #     #    ##      ##    ####    ## #   ######  #######      ##   ######  #     #
      #     #    ##     ##     ####   ##  #   #    ## ###   #      #    ######  ##   ##
      #     #    ##    ##         ## ##   #         # ##    ##    ##    #    #   ######
      #     #    ##   ###         ## ########       # ##    ##    ##   ##    ##      ##
      ##   ##    ##  ###          ##      #         # ##    ##   ##    ##    ##      #
       ## ##     ## ###     ###  ##       #   ##   ##  ##  ##    ##     ##  ##     ###
       #####     ## #######  ######       #    #####    ####     #      ######   ####
      """,
  ),
  (
    "!\"#$%&'()*+,-.",
    """
           #              #                            #   ## #       #
      # ## #    #  ##     ##    ####    ##    #####    #   #  ##     ##
      # ## #    #  #    ######  ## ##   #     #  ##    #  ##   ##  #######
      # ## #    #  #   ## #  #  #  ##  ##     #  ##    #  #    ##   #####     #
      #    #  ######## ## #     #  ## ##      ## ##    #  #     #   #####     #
      #        ## ##   ####     #######        ###       ##     #  #######    #
      #        ## ##     ####    ### #####    ####  #    ##     #    ##    #######
      #        #  ##      # ##      ## ####   #  ## #    ##     ##    #    #######    #####
      #      ########     #  ##    ## ##  ## ##  ####    ##     #             #
               #  #    #  #  ##    #  ##  ## #    ##     ##     #             #
      #       ##  #    #######    ##  ##  #  ##  ####     #    ##             #     #        #
      #       ## ##      ###     ##    ####   ##### ##    ##   ##                   #       ##
                          #                               ##   #                   ##
                          #                                ## ##                   ##
                                                            # #
      """,
  ),
  (
    "/:;<=>?@[\\]",
    """
          #                                                     ####  #     ####
          #                                 #####     #######   ##    #        #
         ##                                ##   ##  ###    ###  ##    #        #
         #              #          ##           ##  ##       ## ##    ##       #
         #      #     ###          ####         ## ##  ##### ## ##     #       #
        ##  ## ##   ###   ########   ###       ##  ## ### ##  # ##     ##      #
        #         ###                  ###    ##   #  ##  ##  # ##     ##      #
       ##         ###                  ###    #    #  #   ##  # ##      #      #
       ##           ###   ########   ###      #    #  ##  ##  # ##      ##     #
       #              ###          ####            ## ######### ##      ##     #
      ##        #       #          ##         #    ##  ### ###  ##       #     #
      ##    ## ##                             #     ##          ##       ##    #
      #        #                                     #### ###   ##       ##    #
               #                                      ######    ####        ####
                                                                 ###        ####
      """,
  ),
  (
    "^_`\{|}~",
    """
                      ##     ### ## ##
        ##             ##    ##  ##  ##
        ###             ##   #   ##   #
       ## ##            ##   #   ##   #
      ##  ##                 #   ##   #
      #    ##                #   ##   #     #    #
                            ##   ##   ##   #### ##
                           ###   ##   ### ##  ###
                             #   ##   #
                             #   ##   #
                             #   ##   #
                             #   ##   #
              #######        #   ##  ##
              #######        ### ## ###
                              ## ## ##
      """,
  ),
]
