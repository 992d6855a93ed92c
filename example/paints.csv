name,color
Brick 1,#eeaaa0
Brick 2,#e78474
Brick 3,#df5d49
Brick 4,#d03c25
Brick 5,#a52f1d
Brick 6,#792315
Soft Brick 1,#dcb7b2
Soft Brick 2,#cc978e
Soft Brick 3,#bd766b
Soft Brick 4,#a9584c
Soft Brick 5,#86463c
Soft Brick 6,#63342c
Amber 1,#eec7a0
Amber 2,#e7ad74
Amber 3,#df9449
Amber 4,#d07a25
Amber 5,#a5611d
Amber 6,#794715
Soft Amber 1,#dcc7b2
Soft Amber 2,#ccad8e
Soft Amber 3,#bd946b
Soft Amber 4,#a97a4c
Soft Amber 5,#86613c
Soft Amber 6,#63472c
Ochre 1,#eedea0
Ochre 2,#e7d074
Ochre 3,#dfc149
Ochre 4,#d0ae25
Ochre 5,#a58a1d
Ochre 6,#796515
Soft Ochre 1,#dcd4b2
Soft Ochre 2,#ccc08e
Soft Ochre 3,#bdac6b
Soft Ochre 4,#a9964c
Soft Ochre 5,#86773c
Soft Ochre 6,#63582c
Olive 1,#dbeea0
Olive 2,#cae774
Olive 3,#b9df49
Olive 4,#a5d025
Olive 5,#83a51d
Olive 6,#607915
Soft Olive 1,#d2dcb2
Soft Olive 2,#bdcc8e
Soft Olive 3,#a8bd6b
Soft Olive 4,#92a94c
Soft Olive 5,#73863c
Soft Olive 6,#55632c
Fern 1,#a6eea0
Fern 2,#7ee774
Fern 3,#55df49
Fern 4,#33d025
Fern 5,#28a51d
Fern 6,#1e7915
Soft Fern 1,#b5dcb2
Soft Fern 2,#94cc8e
Soft Fern 3,#72bd6b
Soft Fern 4,#54a94c
Soft Fern 5,#42863c
Soft Fern 6,#31632c
Jade 1,#a0eecd
Jade 2,#74e7b7
Jade 3,#49dfa0
Jade 4,#25d089
Jade 5,#1da56c
Jade 6,#157950
Soft Jade 1,#b2dcca
Soft Jade 2,#8eccb3
Soft Jade 3,#6bbd9b
Soft Jade 4,#4ca982
Soft Jade 5,#3c8667
Soft Jade 6,#2c634c
Teal 1,#a0eaee
Teal 2,#74e1e7
Teal 3,#49d7df
Teal 4,#25c8d0
Teal 5,#1d9ea5
Teal 6,#157479
Soft Teal 1,#b2dadc
Soft Teal 2,#8ec9cc
Soft Teal 3,#6bb9bd
Soft Teal 4,#4ca4a9
Soft Teal 5,#3c8286
Soft Teal 6,#2c6063
Sky 1,#a0d0ee
Sky 2,#74bbe7
Sky 3,#49a5df
Sky 4,#258ed0
Sky 5,#1d71a5
Sky 6,#155379
Soft Sky 1,#b2ccdc
Soft Sky 2,#8eb5cc
Soft Sky 3,#6b9dbd
Soft Sky 4,#4c85a9
Soft Sky 5,#3c6986
Soft Sky 6,#2c4e63
Cobalt 1,#a0b7ee
Cobalt 2,#7497e7
Cobalt 3,#4976df
Cobalt 4,#2558d0
Cobalt 5,#1d46a5
Cobalt 6,#153379
Soft Cobalt 1,#b2bedc
Soft Cobalt 2,#8ea1cc
Soft Cobalt 3,#6b84bd
Soft Cobalt 4,#4c68a9
Soft Cobalt 5,#3c5286
Soft Cobalt 6,#2c3d63
Iris 1,#b3a0ee
Iris 2,#9174e7
Iris 3,#6e49df
Iris 4,#5025d0
Iris 5,#3f1da5
Iris 6,#2e1579
Soft Iris 1,#bcb2dc
Soft Iris 2,#9e8ecc
Soft Iris 3,#806bbd
Soft Iris 4,#634ca9
Soft Iris 5,#4e3c86
Soft Iris 6,#3a2c63
Plum 1,#e1a0ee
Plum 2,#d374e7
Plum 3,#c649df
Plum 4,#b425d0
Plum 5,#8e1da5
Plum 6,#691579
Soft Plum 1,#d5b2dc
Soft Plum 2,#c28ecc
Soft Plum 3,#af6bbd
Soft Plum 4,#994ca9
Soft Plum 5,#793c86
Soft Plum 6,#592c63
Rose 1,#eea0c0
Rose 2,#e774a4
Rose 3,#df4987
Rose 4,#d0256c
Rose 5,#a51d56
Rose 6,#79153f
Soft Rose 1,#dcb2c3
Soft Rose 2,#cc8ea8
Soft Rose 3,#bd6b8d
Soft Rose 4,#a94c73
Soft Rose 5,#863c5b
Soft Rose 6,#632c43
