The blank
▄▄▄▄▄▄▄▄▄▄▄▄▄▄▄▄▄▄▄▄▄▄▄▄▄▄▄▄▄▄▄▄▄▄▄▄▄▄▄▄▄▄▄▄▄▄▄▄▄▄▄▄▄▄▄▄▄▄▄▄▄▄▄▄▄▄▄▄▄▄▄▄▄▄▄▄▄▄▄▄▄▄▄▄▄▄▄▄▄▄▄▄▄▄▄▄▄▄▄▄▄▄▄▄▄▄▄▄▄▄
██████████████████████████████████████████████████████████████████████████████████████████████████████████████
██████████████████████████████████████████████████████████████████████████████████████████████████████████████
██████████████████████████████████████████████████████████████████████████████████████████████████████████████
██████████████████████████████████████████████████████████████████████████████████████████████████████████████
██████████████████████████████████████████████████████████████████████████████████████████████████████████████
██████████████████████████████████████████████████████████████████████████████████████████████████████████████
                                           ▀▀▀▀▀▀▀▀▀▀▀▀▀▀▀▀▀▀▀▀▀▀▀▀▀▀▀▀▀▀▀▀▀▀▀▀▀▀▀▀▀▀▀▀▀▀▀▀▀▀▀▀▀▀▀▀▀▀▀▀▀▀▀▀▀▀▀
Roughing: 354 strokes, 84104154 cells, up to 100 N, gouging 0 ms, stalled 0 ms
Shaping: 1593 strokes, 304200864 cells, up to 71 N, gouging 0 ms, stalled 0 ms

                   ▄▄▄              ▄▄▄▄▄███████▄▄▄         ▄▄▄      ▄▄▄▄▄▄▄▄▄▄▄▄▄▄▄▄
            ▄▄▄▄▄██████▄▄▄▄▄▄▄▄▄▄████████████████████▄▄▄▄▄▄█████▄▄▄█████████████████████████████▄▄▄▄▄▄▄▄▄▄▄▄▄▄
██████████████████████████████████████████████████████████████████████████████████████████████████████████████
██████████████████████████████████████████████████████████████████████████████████████████████████████████████
            ▀▀▀▀▀██████▀▀▀▀▀▀▀▀▀▀████████████████████▀▀▀▀▀▀█████▀▀▀█████████████████████████████▀▀▀▀▀▀▀▀▀▀▀▀▀▀
                   ▀▀▀              ▀▀▀▀▀███████▀▀▀         ▀▀▀      ▀▀▀▀▀▀▀▀▀▀▀▀▀▀▀▀

The vase is 48.1 by 48.1 mm, and will dry to 46.4 by 44.9 mm.

Jabbing late, at a steep angle: 2 strokes, 527852 cells, up to 1308 N, gouging 6 ms, stalled 790 ms
Lingering at the neck: 4 strokes, 2541004 cells, up to 73 N, gouging 0 ms, stalled 0 ms
The leg snapped at 103 mm.
