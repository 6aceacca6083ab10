OK exam versions 4
CHECK section 1 line 8 rewritten: Both A and C
OK section 1 questions 3 points 4.5
OK section 2 questions 1 points 1
VERSION 1 Life science quiz
SECTION 1 Animals
PASSAGE 1-2 A honeybee that finds flowers dances when she gets home.
MORE The longer she waggles, the farther away they are.
QUESTION 1 1.5 What does a long waggle mean?
OPTION A The flowers are far away
OPTION B The flowers are sweet
OPTION C A wasp is near
QUESTION 2 1 When does a bee dance?
OPTION A Before it rains
OPTION B When the hive is cold
OPTION C After she finds flowers
QUESTION 3 2 Which of these is a mammal?
OPTION A Bat
OPTION B Both A and C
OPTION C Whale
OPTION D Shark
OPTION E None of the above
SECTION 2 Food
QUESTION 4 1 What are sweet peppers rich in?
OPTION A Salt
OPTION B Protein
OPTION C Fat
OPTION D Vitamins A and C
KEY 1 A 1.3
KEY 2 C 1.2
KEY 3 B 1.1
KEY 4 D 2.1
TOTAL 5.5
VERSION 2 Life science quiz
SECTION 1 Animals
QUESTION 1 2 Which of these is a mammal?
OPTION A Shark
OPTION B Whale
OPTION C Both B and D
OPTION D Bat
OPTION E None of the above
PASSAGE 2-3 A honeybee that finds flowers dances when she gets home.
MORE The longer she waggles, the farther away they are.
QUESTION 2 1.5 What does a long waggle mean?
OPTION A The flowers are sweet
OPTION B The flowers are far away
OPTION C A wasp is near
QUESTION 3 1 When does a bee dance?
OPTION A After she finds flowers
OPTION B Before it rains
OPTION C When the hive is cold
SECTION 2 Food
QUESTION 4 1 What are sweet peppers rich in?
OPTION A Protein
OPTION B Fat
OPTION C Salt
OPTION D Vitamins A and C
KEY 1 C 1.1
KEY 2 B 1.3
KEY 3 A 1.2
KEY 4 D 2.1
TOTAL 5.5
VERSION 3 Life science quiz
SECTION 1 Animals
QUESTION 1 2 Which of these is a mammal?
OPTION A Shark
OPTION B Both C and D
OPTION C Bat
OPTION D Whale
OPTION E None of the above
PASSAGE 2-3 A honeybee that finds flowers dances when she gets home.
MORE The longer she waggles, the farther away they are.
QUESTION 2 1.5 What does a long waggle mean?
OPTION A The flowers are far away
OPTION B A wasp is near
OPTION C The flowers are sweet
QUESTION 3 1 When does a bee dance?
OPTION A When the hive is cold
OPTION B Before it rains
OPTION C After she finds flowers
SECTION 2 Food
QUESTION 4 1 What are sweet peppers rich in?
OPTION A Salt
OPTION B Protein
OPTION C Fat
OPTION D Vitamins A and C
KEY 1 B 1.1
KEY 2 A 1.3
KEY 3 C 1.2
KEY 4 D 2.1
TOTAL 5.5
VERSION 4 Life science quiz
SECTION 1 Animals
PASSAGE 1-2 A honeybee that finds flowers dances when she gets home.
MORE The longer she waggles, the farther away they are.
QUESTION 1 1 When does a bee dance?
OPTION A After she finds flowers
OPTION B When the hive is cold
OPTION C Before it rains
QUESTION 2 1.5 What does a long waggle mean?
OPTION A A wasp is near
OPTION B The flowers are sweet
OPTION C The flowers are far away
QUESTION 3 2 Which of these is a mammal?
OPTION A Whale
OPTION B Shark
OPTION C Bat
OPTION D Both A and C
OPTION E None of the above
SECTION 2 Food
QUESTION 4 1 What are sweet peppers rich in?
OPTION A Protein
OPTION B Vitamins A and C
OPTION C Salt
OPTION D Fat
KEY 1 A 1.2
KEY 2 C 1.3
KEY 3 D 1.1
KEY 4 B 2.1
TOTAL 5.5
DONE
