ac55ff52 6499be1e cffcad62 3a159200 9b8fae56 fd90f09d 7cb74bd7
025fb0bb 752cde9d 4e9f8d0a b320c0c5 adad4d98 10b6dc86 73d83f82
b7a006f2 31f78932 3d78cffe b493447d 4e93d6dc 21ea86d2 3b8a04fd
e5e37566 91dc5ac4 73abea98 1524b77b a91518fb 566b12a5 6afcc042
1da20997 a92139b3 e862b97b 99613881 41c3355e bb569330 79a16d56
56f5f9c9 91817ab4 1ef0c79e bc798c7c 9b523c3e 13bc380f 62b32627
d9b7840a e15ec641 6782b9c8 13c4e5bf 7acd9865 4b5fb30e 19065051
461077a1 790b413a 26820343 3d087f14 01cae76d e2803ae3 b8599dd2
9130b978 513cc316 cc6829c9 4a1cbfed 55ca42fd 43e897c8 39c6dcec
fe3a752e 8cb8df2c 51d7af02 caa2edeb 3652ddaf fbd0e3f9 d4898522
16e1f895 8f80b2c4 3f557916 403014a5 a6bdce34 79da42a5 f61ef662
ffa137aa 5e05a6e1 35398c86 0eccb476 d982b2b9 c5480cad c206be63
352eaa84 1c882ae8 a53a7522 9dd947ed af1edd2d 597d9836 22cace85
f32d23d3 c89cb67f 96742b8b daaa0d41 f528f96a 52c10334 575c8def
0477bd3d 8343bb18 defb04da 6b300577 5ffc6f59 b0b22177 3b5812a6
22726a6a 2a3d2bab ad85cca5 1e14a1f6 9e7469dc 2a8fe440 b705d5b3
b494c6c2 8a752488 315b7f2f f82e99de f18d7f3e b7a717ee 3efd82c8
f4b96c52 e3eaedad f7fe9ae9 8d337b83 8eba61f8 3b9cc6e1 c3bee9ad
6da467e4 d4e4d406 41f1ff3f 44ae42e3 856005cf a1a255ba 0062ca3b
bc15b1ef 98e5be92 244af115 666318d6 a6d167b7 ef6a8440 b99e5d1d
311813e2 381d6743 a899f4d7 989bba6f 22cc8b5c 3dd82ff8 ebaa0691
676dd89d 23b6d636 208452f1 ba85eabe 03673586 41a5f16c 3cbcad29
e5e37566 fcc438b7 13ab1fae 3b865e7f f07583ff 7444ae8c 29a07808
025fb0bb 4688cbaf 3c5f3b1c 18d983d1 32ac00a0 c550bf13 22ecbc16
6aa8da3c 13d36808 f338bed2 499e24f1 e2c13c99 cf37fbe3 dcf98cae
e166e8de a851ed75 3526f992 f089a398 ea2abec2 56b4c990 80132ae6
536d7b3b 530b7fc0 f311a9a6 7d20e422 fbdafb5f 61c25b5e fa84b4c6
ffa137aa 6e987768 03e3279d fc7c7eb3 25f764ae 91dae9a1 1d6d610c
a73a477b a80176cd 1a3288ec aac54252 4b4e8f0f a99ea189 2bd3980c
5f33ae44 001ac579 a66ebdd2 5c1f3965 97be2cab 0beb9122 58a03c96
22c9b0e9 c2f9c206 1713f4b8 74907ec6 b5f8ac27 cde1de04 e7bb03d7
025fb0bb a68ba8c2 07034866 c8f5f507 ec237465 77d6e143 e032a01f
e9f5b866 4646bc25 47b68e4b 63706d9c 9314440a 0fd8ca5e 582ff5ac
07c47d49 4a36df8e 365a9a34 27a94506 455965ec 523836bb fe904ddd
c800d570 d65a497f 17e10f87 71059335 c652baf3 1433f4c9 bfe401c2
6f920d56 11b2260d e140429c c77dcafe c071c141 6166a4aa b198d7c0
038c84aa 5b70b362 0baf2bc5 83b4b522 e447924e 43fdce66 7b8ebf3c
d9b7840a b008081a f3fdf39d 2610baaf cb34bda2 c352989c 2a2a0aa3
b7a006f2 877936c3 ee764b18 dd070199 3b5ab3da a0d04825 da93a54b
a73a477b 259ad186 0590e289 a159e951 54291c3a 56a18896 e3f0a070
eb4b3cc3 d2adcf20 bd71f90d 41c11ecb 84dc5bb6 4f0d4aa3 9bc54b6f
5f33ae44 227ab0fb ab2ce446 db0d1d63 049f6a94 4fd5129d 8538a97c
025fb0bb d5dd2fdb 057f4f40 9fd883cb 81558df0 156d17b2 f5c028d8
fe3a752e b33dc672 c52e8a5f 0590d4ae 8417a0a1 e4d32c13 b6ac56e9
1696a0fc 7829d73f c9a2aaef 49d35364 8c771f99 c9f526c5 63d1b365
e984a246 df5bf35a fd98c1af d56dc0d3 f0562e24 e5c6c0b9 380aaee7
4ab4449d effca655 b04a7f19 32cbc89f dbdd07bc 30fe763a 559d847c
2b2cc0b7 857bbe9a fddb0230 a4c9a903 73188d06 9fb85d50 31cbe8d7
e5e37566 25f0c500 e261da9e 4f1f7fc2 1b5d3218 d488c7a7 e47bb667
038c84aa e3a4a7cb 85cdfbce 04c88778 e0e5bf6a 1ebeab81 d846b8dc
025fb0bb d2a74dba 99b031d0 6e0ae5b5 1a486ef8 8364b524 4bd49357
eb4b3cc3 8e84135c 8a0aeec6 af408b53 9e184607 a3e915c4 cfab0b49
