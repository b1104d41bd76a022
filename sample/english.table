# A sample table: the commonest signs of Unified English Braille, and not the whole code.

indicator capital 6
indicator number 3456
indicator letter 56
indicator unknown 123456-123456

# Letters
anywhere a 1
anywhere b 12
anywhere c 14
anywhere d 145
anywhere e 15
anywhere f 124
anywhere g 1245
anywhere h 125
anywhere i 24
anywhere j 245
anywhere k 13
anywhere l 123
anywhere m 134
anywhere n 1345
anywhere o 135
anywhere p 1234
anywhere q 12345
anywhere r 1235
anywhere s 234
anywhere t 2345
anywhere u 136
anywhere v 1236
anywhere w 2456
anywhere x 1346
anywhere y 13456
anywhere z 1356
anywhere é 45-34-15

# Digits
anywhere 1 1
anywhere 2 12
anywhere 3 14
anywhere 4 145
anywhere 5 15
anywhere 6 124
anywhere 7 1245
anywhere 8 125
anywhere 9 24
anywhere 0 245

# Punctuation
anywhere , 2
anywhere ; 23
anywhere : 25
anywhere . 256
anywhere ! 235
anywhere ? 236
anywhere ' 3
anywhere ’ 3
anywhere ‘ 6-236
anywhere " 6-2356
anywhere “ 236
anywhere ” 356
anywhere - 36
anywhere — 6-36
anywhere ( 5-126
anywhere ) 5-345
anywhere / 456-34
anywhere * 5-35
anywhere & 4-12346
anywhere _ 46-36

# Whole words
word but 12
word can 14
word do 145
word every 15
word from 124
word go 1245
word have 125
word just 245
word knowledge 13
word like 123
word more 134
word not 1345
word people 1234
word quite 12345
word rather 1235
word so 234
word that 2345
word us 136
word very 1236
word will 2456
word you 13456
word it 1346
word as 1356
word child 16
word shall 146
word this 1456
word which 156
word out 1256
word still 34
word about 1-12
word after 1-124
word again 1-1245
word braille 12-1235-123
word could 14-145
word little 123-123
word said 234-145
word would 2456-145

# Parts of words
anywhere and 12346
anywhere for 123456
anywhere of 12356
anywhere the 2346
anywhere with 23456
anywhere ch 16
anywhere gh 126
anywhere sh 146
anywhere th 1456
anywhere wh 156
anywhere ed 1246
anywhere er 12456
anywhere ou 1256
anywhere ow 246
anywhere st 34
anywhere ar 345
anywhere en 26
anywhere in 35
anywhere day 5-145
anywhere ever 5-15
anywhere know 5-13
anywhere under 5-136
anywhere word 45-2456
anywhere had 456-125
start dis 256
middle ea 2
middle bb 23
middle ff 235
later ing 346
later ness 56-234
later ment 56-2345
later tion 56-1345
later ound 46-145
