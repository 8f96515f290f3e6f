The blank
▄▄▄▄▄▄▄▄▄▄▄▄▄▄▄▄▄▄▄▄▄▄▄▄▄▄▄▄▄▄▄▄▄▄▄▄▄▄▄▄▄▄▄▄▄▄▄▄▄▄▄▄▄▄▄▄▄▄▄▄▄▄▄▄▄▄▄▄▄▄▄▄▄▄▄▄▄▄▄▄▄▄▄▄▄▄▄▄▄▄▄▄▄▄▄▄▄▄▄▄▄▄▄▄▄▄▄▄▄▄
██████████████████████████████████████████████████████████████████████████████████████████████████████████████
██████████████████████████████████████████████████████████████████████████████████████████████████████████████
██████████████████████████████████████████████████████████████████████████████████████████████████████████████
██████████████████████████████████████████████████████████████████████████████████████████████████████████████
██████████████████████████████████████████████████████████████████████████████████████████████████████████████
██████████████████████████████████████████████████████████████████████████████████████████████████████████████
                                           ▀▀▀▀▀▀▀▀▀▀▀▀▀▀▀▀▀▀▀▀▀▀▀▀▀▀▀▀▀▀▀▀▀▀▀▀▀▀▀▀▀▀▀▀▀▀▀▀▀▀▀▀▀▀▀▀▀▀▀▀▀▀▀▀▀▀▀
Roughing: 354 strokes, 84104154 cells, up to 100 N, gouging 0 ms, stalled 0 ms
Shaping: 1593 strokes, 304200864 cells, up to 71 N, gouging 0 ms, stalled 0 ms

                   ▄▄▄              ▄▄▄▄▄███████▄▄▄         ▄▄▄      ▄▄▄▄▄▄▄▄▄▄▄▄▄▄▄▄
            ▄▄▄▄▄██████▄▄▄▄▄▄▄▄▄▄████████████████████▄▄▄▄▄▄█████▄▄▄█████████████████████████████▄▄▄▄▄▄▄▄▄▄▄▄▄▄
██████████████████████████████████████████████████████████████████████████████████████████████████████████████
██████████████████████████████████████████████████████████████████████████████████████████████████████████████
            ▀▀▀▀▀██████▀▀▀▀▀▀▀▀▀▀████████████████████▀▀▀▀▀▀█████▀▀▀█████████████████████████████▀▀▀▀▀▀▀▀▀▀▀▀▀▀
                   ▀▀▀              ▀▀▀▀▀███████▀▀▀         ▀▀▀      ▀▀▀▀▀▀▀▀▀▀▀▀▀▀▀▀

The vase is 48.1 by 48.1 mm, and will dry to 46.4 by 44.9 mm.

Jabbing late, at a steep angle: 2 strokes, 527852 cells, up to 1308 N, gouging 6 ms, stalled 790 ms
Lingering at the neck: 4 strokes, 2540379 cells, up to 73 N, gouging 0 ms, stalled 0 ms
The leg snapped at 102 mm.

Lifting for each return: 110 strokes, 144844360 cells, up to 99 N, gouging 0 ms, stalled 0 ms
  Tool 1 has 144844360 points of wear. 31680 spots are clean, and 0 torn.
Leaving the chisel on: 110 strokes, 103310380 cells, up to 99 N, gouging 0 ms, stalled 0 ms
  Tool 1 has 916439993 points of wear. 17280 spots are clean, and 14400 torn.
Honing with 20 passes
  Tool 1 has 0 points of wear. 17280 spots are clean, and 14400 torn.
A finishing cut: 51 strokes, 26841160 cells, up to 98 N, gouging 0 ms, stalled 0 ms
  Tool 1 has 26841160 points of wear. 31680 spots are clean, and 0 torn.
