STUDENT ann
STUDENT bo
PASSAGE tides "The moon's gravity pulls on the sea." "Most coasts get two high tides a day."
QUESTION tides-1 reading easy tides "What pulls on the sea?" B "The wind" "The moon"
QUESTION tides-2 reading medium tides "How many high tides do most coasts get in a week?" 14
PASSAGE bees "A bee that finds flowers flies home and dances. The dance shows the others the way."
QUESTION bees-1 reading easy bees "Why does the bee dance?" A "To give directions" "To keep warm"
QUESTION bees-2 reading hard bees "What can you infer about bees?" B "They hunt alone" "They cooperate"
QUESTION percent math easy - "What is 25% of 80?" 20
QUESTION discount math medium - "An $80 coat is 25% off. What does it cost?" $60
QUESTION solve math hard - "Solve 3x + 5 = 26." "x = 7"
QUESTION area math medium - "What is the area of a 6 m by 7 m room?" C "13 m²" "26 m²" "42 m²"
GIVEAWAY percent discount
