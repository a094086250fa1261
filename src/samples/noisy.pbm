P1
180 104
000000000000000000000000000000000000000000000000000000000000000000000000000000000000000000000000000000000000000000000000000000000000000000000000000000000000000000000000000000000000
000001010000100000000011110000011000000110100001010000000100101100000000000000001000011000000110001111010000000000000100110000000000000100000000000001110010001000000000000101000000
000001111001111000000111110101111000000111100111110000000110101100011000000111111001111000000111111111010000000101110100111000000001100111100000000101110011111000000110010101010000
000111111111111100000111111111111100001111111111111100011111111111111100011111111111111100001111111111111110011111111111111100011111111111111100000111111111111100011111111111111000
001111111111111100000111111111111000001111111111111000001111111111111100001111111111111100000111111111111110011111111111111100011111111111111000000111111111111000000111111111111100
000111111111111000001111111111111000011111111111111110011111111111111110000111111111111100000111111111111000000111111111111000001111111111111000001111111111111100000111111111111100
001111111111111100011111111111111110011111111111111000001111111111111110001111111111111000000111111111111100000111111111111100000111111111111100011111111111111100011111111111111110
011111111111111100011111111111111110000111111111111000011111111111111000001111111111111110000111111111111100001111111111111110011111111111111100001111111111111000001111111111111100
000111111111111110001111111111111110011111111111111000000111111111111000011111111111111100000111111111111000011111111111111100011111111111111000001111111111111000000111111111111100
000111111111111000001111111111111110001111111111111110000111111111111110000111111111111100011111111111111000001111111111111110001111111111111100001111111111111110000111111111111100
011111111111111000000111111111111110001111111111111110000111111111111100011111111111111000000111111111111110011111111111111000011111111111111000001111111111111100011111111111111110
000111111111111100011111111111111000011111111111111000000111111111111100011111111111111110000111111111111100000111111111111000000111111111111000000111111111111000000111111111111000
011111111111111000011111111111111110011111111111111000000111111111111100000111111111111110000111111111111000001111111111111100011111111111111110001111111111111000001111111111111000
011111111111111000000111111111111100000111111111111100000111111111111000001111111111111000001111111111111110001111111111111100001111111111111000011111111111111110000111111111111110
011111111111111000000111111111111000001111111111111110000111111111111110000111111111111100000111111111111110000111111111111100000111111111111110011111111111111100011111111111111000
000111001111010000000111111111111000000101111111111000000011101101101000000110100001111000000110011011111000000110101100011000000110011011000000000010111011101000000001101110010000
000100001011000000000011000100101000000001011101110000000001001000101000000110000001111000000100010001010000000000100100010000000110011010000000000010001000100000000000100010010000
000000000000000000000000000000000000000000000000000000000000000000000000000000000000000000000000000000000000000000000000000000000000000000000000000000000000000000000000000000000000
000000000000000000000000000000000000000000000000000000000000000000000000000000000000000000000000000000000000000000000000000000000000000000000000000000000000000000000000000000000000
000000001001000000000000010001011000000001000001000000000011010100100000000001100010001000000101011111111000000010001101011000000000100010000000000110000100010000000110000001000000
000100011011101000000111111011011000000101100111011000000011010100110000000001100110001000000111111111111000000111111111111000000110110011001000000111001101010000000111001001100000
001111111111111100001111111111111110011111111111111100011111111111111100011111111111111110000111111111111110000111111111111100001111111111111100000111111111111100000111111111111000
011111111111111100001111111111111000001111111111111100001111111111111100011111111111111100001111111111111100011111111111111000001111111111111110011111111111111110001111111111111100
011111111111111000000111111111111100011111111111111110011111111111111110000111111111111110001111111111111110000111111111111110011111111111111000011111111111111110000111111111111110
000111111111111100011111111111111100000111111111111000000111111111111100001111111111111000000111111111111100001111111111111100001111111111111000011111111111111100011111111111111100
011111111111111110000111111111111110011111111111111100001111111111111110000111111111111110001111111111111100011111111111111110011111111111111100001111111111111110000111111111111100
000111111111111000000111111111111110000111111111111100011111111111111110001111111111111110001111111111111110000111111111111100011111111111111110000111111111111100000111111111111000
011111111111111000001111111111111100001111111111111110000111111111111100001111111111111000001111111111111000011111111111111110000111111111111100000111111111111110011111111111111000
011111111111111110001111111111111000011111111111111110001111111111111100001111111111111100001111111111111000000111111111111100001111111111111110001111111111111100000111111111111100
000111111111111000000111111111111100011111111111111000001111111111111000011111111111111100001111111111111110000111111111111110011111111111111000001111111111111000011111111111111110
011111111111111000011111111111111100011111111111111110000111111111111000000111111111111000011111111111111110000111111111111000001111111111111000011111111111111000011111111111111100
011111111111111000001111111111111110000111111111111100011111111111111100011111111111111000001111111111111110001111111111111100011111111111111110011111111111111110011111111111111000
011111111111111100000111111111111000011111111111111110001111111111111100011111111111111110011111111111111110011111111111111110011111111111111110001111111111111100001111111111111000
000101001111110000000111001010011000000111111101100000000110100111111000000100011110111000000011011110101000000111111011101000000001100110111000000011111110111000000010101011110000
000001000111010000000110001010011000000011111100100000000010100100011000000000000100010000000011000100100000000111111011000000000000100110010000000010001110101000000000100011010000
000000000000000000000000000000000000000000000000000000000000000000000000000000000000000000000000000000000000000000000000000000000000000000000000000000000000000000000000000000000000
000000000000000000000000000000000000000000000000000000000000000000000000000000000000000000000000000000000000000000000000000000000000000000000000000000000000000000000000000000000000
000001000001000000000000000010010000000011000000010000000000010001000000000000010000110000000000000000100000000000100110010000000011101010100000000100011100000000000000000001010000
000101110111100000000101000110111000000011100110111000000011111111001000000011110111110000000111000011101000000101100111010000000111111111101000000110011111001000000100101111010000
001111111111111000000111111111111110011111111111111100000111111111111110000111111111111000011111111111111100001111111111111000011111111111111110001111111111111100011111111111111000
001111111111111100000111111111111000011111111111111100011111111111111000011111111111111100001111111111111110001111111111111000011111111111111100001111111111111100001111111111111110
001111111111111000001111111111111000011111111111111000000111111111111110001111111111111100011111111111111000011111111111111100001111111111111110000111111111111000000111111111111110
001111111111111000000111111111111000000111111111111110011111111111111110001111111111111100000111111111111000011111111111111110011111111111111000011111111111111100000111111111111000
000111111111111000011111111111111000011111111111111000011111111111111110001111111111111000011111111111111110001111111111111100001111111111111100001111111111111000000111111111111100
011111111111111110011111111111111110001111111111111000011111111111111000000111111111111000000111111111111000001111111111111110000111111111111000000111111111111000001111111111111100
001111111111111100011111111111111000001111111111111000001111111111111110011111111111111100000111111111111110000111111111111110001111111111111100000111111111111000001111111111111100
001111111111111110001111111111111110000111111111111100001111111111111100011111111111111110011111111111111100011111111111111110001111111111111110001111111111111000001111111111111000
000101110100010000000010011111111000000101001101111000000111011011110000000111110111011000000111011010110000000111011110011000000111100111101000000101111101010000000101111111111000
000001110000010000000010011111011000000101001100110000000000011011000000000110010001001000000001010010110000000110001010010000000101100110100000000000000001010000000101011111111000
000000000000000000000000000000000000000000000000000000000000000000000000000000000000000000000000000000000000000000000000000000000000000000000000000000000000000000000000000000000000
000000000000000000000000000000000000000000000000000000000000000000000000000000000000000000000000000000000000000000000000000000000000000000000000000000000000000000000000000000000000
000000010110101000000101001101001000000110101001000000000100010010110000000110010001100000000000011100101000000101010110010000000110000001010000000001101000100000000111000100111000
000001110110101000000111011101111000000110111011110000000101111111111000000110011111100000000100111111111000000111010111110000000110010011110000000001111111110000000111100111111000
011111111111111110011111111111111000011111111111111000001111111111111100000111111111111110001111111111111000011111111111111110011111111111111110011111111111111000000111111111111110
011111111111111100001111111111111100011111111111111000011111111111111000000111111111111000001111111111111100001111111111111110001111111111111110001111111111111110011111111111111110
011111111111111100001111111111111100000111111111111110000111111111111000001111111111111110000111111111111100001111111111111110000111111111111100000111111111111000000111111111111100
011111111111111000001111111111111110001111111111111100011111111111111110011111111111111100011111111111111110000111111111111000011111111111111000001111111111111000011111111111111110
001111111111111000001111111111111000000111111111111100000111111111111110001111111111111000011111111111111000000111111111111000000111111111111000011111111111111110000111111111111110
011111111111111100011111111111111110000111111111111110000111111111111110000111111111111110001111111111111110001111111111111100001111111111111110011111111111111110001111111111111000
000111111111111110011111111111111000011111111111111110001111111111111110011111111111111110001111111111111000001111111111111110001111111111111110011111111111111000000111111111111000
001111111111111000001111111111111110011111111111111110011111111111111100011111111111111110011111111111111100011111111111111100001111111111111110011111111111111000001111111111111110
001111111111111100011111111111111000000111111111111000011111111111111110011111111111111000001111111111111100001111111111111100000111111111111100000111111111111000011111111111111000
001111111111111000001111111111111100000111111111111000011111111111111100001111111111111110000111111111111000011111111111111000011111111111111000000111111111111000001111111111111110
000111111111111100000111111111111000011111111111111110011111111111111100000111111111111110011111111111111110011111111111111000001111111111111000000111111111111110011111111111111100
011111111111111000000111111111111000000111111111111000011111111111111100000111111111111100000111111111111000011111111111111000001111111111111100000111111111111000011111111111111100
000101111111011000000111100110101000000101100111101000000010101000110000000001111011101000000111100011100000000011111101111000000011111111110000000011010001111000000110011010110000
000001101001001000000100000010100000000101100000000000000000000000100000000000001011001000000001100010000000000010101000010000000001010101000000000000000001110000000110001000100000
000000000000000000000000000000000000000000000000000000000000000000000000000000000000000000000000000000000000000000000000000000000000000000000000000000000000000000000000000000000000
000000000000000000000000000000000000000000000000000000000000000000000000000000000000000000000000000000000000000000000000000000000000000000000000000000000000000000000000000000000000
000101100100000000000010010000010000000100110011101000000110000001000000000100011000010000000000110101000000000110000011000000000111001011001000000000010011000000000111100001100000
000111111100001000000011010011111000000110110011111000000111101101001000000100011101111000000000110111111000000110111111100000000111001011001000000001011011111000000111111001100000
000111111111111100000111111111111000011111111111111100011111111111111110000111111111111100011111111111111000001111111111111100011111111111111000001111111111111100001111111111111110
000111111111111100000111111111111110011111111111111000000111111111111100000111111111111110011111111111111000011111111111111110011111111111111110011111111111111100011111111111111100
000111111111111110001111111111111110000111111111111000001111111111111100001111111111111100001111111111111100011111111111111000001111111111111000011111111111111000000111111111111100
011111111111111100011111111111111000000111111111111100000111111111111110011111111111111000011111111111111100000111111111111000000111111111111110000111111111111000001111111111111110
001111111111111100011111111111111000000111111111111110011111111111111000000111111111111100001111111111111110011111111111111110011111111111111000001111111111111110011111111111111100
001111111111111100000111111111111100011111111111111100001111111111111000011111111111111100001111111111111100000111111111111000001111111111111000001111111111111100000111111111111110
000111111111111000011111111111111100000111111111111100011111111111111100001111111111111100000111111111111000001111111111111000001111111111111100000111111111111000001111111111111100
000111111111111000000111111111111000000111111111111110000111111111111110001111111111111000000111111111111000001111111111111000001111111111111000011111111111111110001111111111111000
011111111111111110000111111111111100011111111111111000001111111111111100011111111111111110011111111111111000011111111111111100000111111111111100011111111111111110001111111111111110
001111111111111110001111111111111000000111111111111110011111111111111110011111111111111110011111111111111100011111111111111000001111111111111110000111111111111110001111111111111100
000111111111111110000111111111111110001111111111111110001111111111111110000111111111111110001111111111111110001111111111111110000111111111111000011111111111111110000111111111111100
011111111111111000001111111111111110001111111111111000000111111111111100001111111111111110011111111111111000001111111111111100000111111111111110011111111111111110011111111111111110
000111001111111000000101111111110000000011011111010000000011100100010000000110111111011000000111001110110000000010110110110000000011011110000000000011111111101000000111111111011000
000000000001110000000100110111100000000000011110010000000011000100010000000100101010000000000110001100000000000000010110000000000011010010000000000000111010001000000110110010010000
000000000000000000000000000000000000000000000000000000000000000000000000000000000000000000000000000000000000000000000000000000000000000000000000000000000000000000000000000000000000
000000000000000000000000000000000000000000000000000000000000000000000000000000000000000000000000000000000000000000000000000000000000000000000000000000000000000000000000000000000000
000000000001001000000100110001001000000010100001101000000000000010001000000000010100000000000010001000000000000011100100000000000011110000000000000101001000100000000000000001000000
000010101001101000000110111011111000000010100101111000000001100110101000000001111101011000000111001011111000000111111110101000000011110000000000000101111100111000000011111011000000
001111111111111000000111111111111110011111111111111110000111111111111100011111111111111110001111111111111100000111111111111000000111111111111100011111111111111110000111111111111110
001111111111111110000111111111111110001111111111111100011111111111111110011111111111111000001111111111111000011111111111111100011111111111111110001111111111111100000111111111111100
011111111111111000001111111111111110000111111111111110001111111111111100001111111111111110001111111111111110011111111111111100001111111111111100000111111111111100000111111111111100
011111111111111110000111111111111110011111111111111000000111111111111110011111111111111000011111111111111110011111111111111100001111111111111000001111111111111000011111111111111110
011111111111111100001111111111111100000111111111111000011111111111111000000111111111111100001111111111111110000111111111111000000111111111111100011111111111111100001111111111111110
001111111111111000011111111111111000011111111111111000000111111111111000001111111111111110000111111111111000001111111111111110000111111111111000011111111111111110000111111111111100
011111111111111110001111111111111110011111111111111000000111111111111100011111111111111100001111111111111000000111111111111000000111111111111000001111111111111110000111111111111100
011111111111111110001111111111111100000111111111111000000111111111111100000111111111111100001111111111111000011111111111111100001111111111111000001111111111111100011111111111111110
001111111111111100011111111111111110001111111111111000000111111111111110011111111111111110001111111111111000000111111111111000000111111111111110000111111111111110001111111111111100
011111111111111100011111111111111100011111111111111000000111111111111110000111111111111100011111111111111100011111111111111000011111111111111000000111111111111000011111111111111000
001111111111111000001111111111111000001111111111111100000111111111111000001111111111111100000111111111111110000111111111111000011111111111111110001111111111111100011111111111111000
011111111111111000000111111111111110011111111111111100000111111111111000001111111111111100011111111111111000001111111111111000001111111111111000001111111111111100000111111111111000
000110001111100000000011110110101000000110110101001000000000010000110000000001011110011000000100100111000000000101110011101000000011111011111000000100101111101000000101111110111000
000000001110000000000001010010100000000100100100001000000000010000000000000001000000010000000000100110000000000100110000101000000011100000101000000100101100000000000001111010011000
000000000000000000000000000000000000000000000000000000000000000000000000000000000000000000000000000000000000000000000000000000000000000000000000000000000000000000000000000000000000
