ac11981f 2b86b477 59b248dd d4e2e619
0af86a40 3c16eed0 a9d2fe75 08ad53b3
ecdaabd9 27b1b5d2 fdd019cb ceac314b
a5c51d74 97984737 85940d0b 2b7044f7
362b3bf2 d9228dc1 a0262125 6ec1a0ec
5bc67343 39b9d936 8c9180cc 294a590f
0b0bca8d 9d0ae245 a304c283 c44f6ec8
9b72ca96 97e653e1 af401945 5ab25373
a515cbab 41724097 69088003 05207e7d
9b27a40e 9c08489d 8129308c 9dd37203
63edd4d5 28e5bf62 0d3cbe43 a5c53892
61d74e18 00b0e897 a8238faa 818e4e1d
75f8f7fc 437060d8 2c9ded75 b051953d
