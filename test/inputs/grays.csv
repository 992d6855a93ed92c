name,color
Gray 1,#202020
Gray 2,#2e2e2e
Gray 3,#3c3c3c
Gray 4,#4b4b4b
Gray 5,#5b5b5b
Gray 6,#6b6b6b
Gray 7,#7b7b7b
Gray 8,#8c8c8c
Gray 9,#9d9d9d
