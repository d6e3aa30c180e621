 1 | apology    | r2 r3 r4 c3             | I am so sorry
 1 | apology    | r2 r3 r4 c1 c3          | am sorry
 1 | apology    | r1 r2 r3 r4 c3          | so sorry
 1 | apology    | r1 r2 r3 r4             | so sorry to trouble you
 1 | apology    | r1 r2 r3 r4 c1 c3       | sorry
 1 | apology    | r1 r2 r3 r4 c1          | sorry to trouble you
 1 | insult     | r4 r5 c2 c3             | I will not
 1 | insult     | r5 c2 c3                | I will not pay
 1 | insult     | r1 r2 r4 r5 c3          | not one penny
 1 | insult     | r1 r2 r4 c3             | not one penny so sorry
 1 | insult     | r1 r4 r5 c2 c3          | will not
 1 | insult     | r1 r5 c2 c3             | will not pay
 1 | insult     | r1 r3 r5 c3             | will you kindly pay twelve pounds
 1 | promise    | r2 r3 r5 c2 c3          | I pay
 1 | promise    | r3 r4 r5 c2 c3          | I will
 1 | promise    | r3 r5 c2 c3             | I will pay
 1 | promise    | r1 r3 r5 c2 c3          | will pay
 1 | promise    | r1 r3 r4 r5 c2          | will settle it
 2 | endearment | r1 c1 c3                | your enclosed letter is a lovely thing
 2 | endearment | r1 r3 c1 c3             | your letter is a lovely thing
 2 | insult     | r1 r4 r5 c2 c3          | give me two pounds
 2 | insult     | r4 r5 c2 c3             | please give me two pounds
 2 | insult     | r2 r3 r5 c1 c2          | this second notice will be ignored
 2 | payment    | r2 r4 r5 c1 c3          | accept enclosed
 2 | payment    | r1 r2 r4 r5 c1          | enclosed would be a start
 2 | payment    | r2 r4 r5 c3             | please accept two pounds enclosed
 2 | payment    | r1 r2 r4 r5 c2 c3       | two pounds
 2 | payment    | r1 r2 r4 r5 c3          | two pounds enclosed
 2 | payment    | r1 r2 r4 r5 c2          | two pounds would be a start
 2 | plea       | r1 r3 c2 c3             | give me one more chance
 2 | plea       | r1 r2 r3 c2 c3          | one more chance
 2 | plea       | r1 r2 r3 r5 c3          | one more letter
 2 | plea       | r2 r3 r4 r5 c2 c3       | please
 2 | plea       | r3 r4 c2 c3             | please give me chance
 2 | plea       | r3 r5 c2 c3             | please give me one more
 2 | plea       | r3 c2 c3                | please give me one more chance
 2 | plea       | r2 r3 c2 c3             | please one more chance
 3 | apology    | r2 r3 r4 r5 c2 c3 c4    | I regret
 3 | apology    | r2 r4 r5 c2 c3 c4       | I regret this delay
 3 | insult     | r3 r4 r5 c2 c3 c4       | I regret nothing
 3 | insult     | r1 r3 r4 r5 c2 c3 c4    | nothing
 3 | invitation | r1 r2 r3 r4 c2 c4       | a walk on Sunday
 3 | invitation | r1 r2 r3 r5 c2 c3 c4    | come
 3 | invitation | r1 r2 r3 c2 c4          | come for a walk on Sunday
 3 | promise    | r1 r2 r4 r5 c1 c2       | by Easter
 3 | promise    | r1 r3 r4 r5 c1 c2       | every penny
 3 | promise    | r1 r4 r5 c1 c2          | every penny by Easter
 3 | promise    | r3 r4 r5 c1 c2          | you will have every penny
 3 | promise    | r4 r5 c1 c2             | you will have every penny by Easter
 4 | endearment | r4 r5 c2 c3 c4          | I have one chair and you
 4 | endearment | r4 c2 c3 c4             | I have one chair left and you
 4 | endearment | r3 r5 r6 c2 c3 c4       | I have you
 4 | endearment | r3 r6 c2 c3 c4          | I have you left
 4 | endearment | r2 r3 r5 r6 c2 c4       | I think of you often
 4 | insult     | r1 r3 r4 r5 c1 c3 c4    | Mr. Gall can whistle
 4 | insult     | r1 r2 r3 r4 r5 c3 c4    | and you can whistle
 4 | insult     | r1 r2 r3 r4 r5          | and you can whistle for your tea
 4 | insult     | r1 r2 r3 r5 r6 c1 c2 c3 | enough
 4 | insult     | r1 r2 r3 r5 r6 c3 c4    | you were warned
 4 | payment    | r1 r3 r4 r5 r6 c1       | Mr. Gall take the spoons
 4 | payment    | r1 r4 r5 r6 c1          | Mr. Gall take the spoons the clock and the kettle
 4 | payment    | r1 r3 r4 r5 r6          | have Mr. Gall take the spoons
 4 | payment    | r1 r3 r4 r5 r6 c2 c3    | have the spoons
 4 | payment    | r1 r3 r4 r5 r6 c1 c2    | take the spoons
 4 | payment    | r1 r4 r5 r6 c1 c2       | take the spoons and the kettle
 4 | payment    | r1 r4 r5 c1 c2          | take the spoons and the kettle for your tea
 4 | payment    | r1 r3 r4 r5 c1 c2       | take the spoons for your tea
 4 | payment    | r1 r2 r4 r5 r6 c1       | the clock and the kettle
 4 | plea       | r4 r5 r6 c2 c3 c4       | I have one chair
 4 | plea       | r4 r6 c2 c3 c4          | I have one chair left
 4 | plea       | r1 r4 r6 c2 c3 c4       | have one chair left
 4 | plea       | r1 r2 r4 r6 c2 c3 c4    | one chair left
 5 | apology    | r2 r3 r4 r6 c2 c4       | I beg your pardon
 5 | apology    | r2 r3 r4 c2 c4          | I beg your pardon for everything
 5 | apology    | r2 r3 r4 r6 c1 c2 c4    | beg pardon
 5 | apology    | r1 r2 r3 r4 r6 c1 c2 c4 | pardon
 5 | apology    | r1 r2 r3 r4 c1 c2 c4    | pardon everything
 5 | apology    | r1 r2 r3 r4 r6 c2 c4    | your pardon
 5 | apology    | r1 r2 r3 r4 c2 c4       | your pardon for everything
 5 | insult     | r1 r2 r3 r4 r5 c1       | I am sick of everything you send
 5 | insult     | r1 r2 r4 r5 r6 c3       | settle up with me
 5 | insult     | r1 r2 r3 r4 r6 c4       | your conduct is past pardon
 5 | insult     | r1 r2 r3 r4 r6          | your conduct is past pardon or excuse
 5 | invitation | r1 r3 r4 r5 r6 c1 c2 c3 | dinner
 5 | invitation | r1 r3 r5 r6 c1 c2 c3    | dinner at eight
 5 | invitation | r1 r3 r4 r5 r6 c1 c3    | have dinner
 5 | invitation | r1 r3 r5 r6 c1 c3       | have dinner on Monday at eight
 5 | invitation | r1 r4 r5 r6 c1 c3       | have dinner with me
 5 | invitation | r1 r5 r6 c1 c3          | have dinner with me on Monday at eight
 5 | invitation | r1 r2 r3 r5 r6 c1 c3    | on Monday at eight
 5 | invitation | r3 r4 r5 r6 c1 c3       | will you have dinner
 5 | invitation | r3 r5 r6 c1 c3          | will you have dinner on Monday at eight
 5 | invitation | r4 r5 r6 c1 c3          | will you have dinner with me
 5 | invitation | r5 r6 c1 c3             | will you have dinner with me on Monday at eight
 5 | plea       | r1 r2 r3 r4 r5 c1 c4    | I am sick of everything
 5 | plea       | r2 r3 r4 r5 r6 c2 c4    | I beg
 5 | plea       | r2 r3 r4 r5 r6 c2       | I beg you
 5 | promise    | r2 r4 r5 r6 c2 c3 c4    | I settle up
 5 | promise    | r2 r3 r4 r5 r6 c3 c4    | I will
 5 | promise    | r2 r5 r6 c3 c4          | I will settle up with the firm on Monday
 5 | promise    | r1 r2 r3 r5 r6 c1 c3 c4 | on Monday
 6 | endearment | r1 r4 r5 r6 c2 c3 c4    | keep warm
 6 | endearment | r4 r5 r6 c2 c4          | your letters keep me warm all winter
 6 | insult     | r2 r3 r4 r5 r6 c1 c2    | letters are no use
 6 | insult     | r1 r2 r4 r5 r6 c3       | warm words buy no coal
 6 | insult     | r1 r2 r4 r5 r6 c1 c3    | words buy no coal
 6 | insult     | r2 r3 r4 r5 r6          | your folded letters are no use
 6 | insult     | r2 r3 r4 r5 r6 c2       | your letters are no use
 6 | insult     | r5 r6 c2 c4             | your letters keep me warm all winter make good kindling
 6 | insult     | r2 r3 r5 r6 c2 c4       | your letters make good kindling
 6 | payment    | r1 r2 r3 r4 r6 c1 c3    | here is two pounds
 6 | payment    | r1 r2 r3 r4 c1 c3       | here is two pounds have mercy
 6 | payment    | r1 r2 r3 r4 r6 c1 c2 c3 | two pounds
 6 | plea       | r1 r2 r3 r4 r5 c1 c3    | have mercy
 6 | plea       | r1 r3 r4 r5 r6 c4       | keep faith with me
 6 | plea       | r1 r4 r5 r6 c2 c4       | keep me warm all winter
 6 | plea       | r1 r2 r3 r4 r5 c1 c2 c3 | mercy
 7 | apology    | r2 r4 r5 r6 c1 c3 c4    | I was wrong
 7 | apology    | r2 r5 r6 c1 c3 c4       | I was wrong again
 7 | apology    | r1 r2 r4 r5 r6 c3 c4    | my heart was wrong
 7 | apology    | r1 r2 r5 r6 c3 c4       | my heart was wrong never again
 7 | apology    | r1 r2 r3 r5 r6 c3 c4    | never again
 7 | apology    | r2 r3 r4 c2 c3 c4       | the swans stop for you
 7 | apology    | r1 r2 r4 r5 r6 c1 c3 c4 | was wrong
 7 | endearment | r1 r2 r4 r5 c2 c3 c4    | my heart for you
 7 | endearment | r3 r4 r5 c2 c3 c4       | the swans are for you
 7 | endearment | r4 r5 r6 c2 c3 c4       | the swans are my heart
 7 | endearment | r4 r5 c2 c3 c4          | the swans are my heart for you
 7 | endearment | r2 r3 r4 r5 c2 c3 c4    | the swans for you
 7 | insult     | r1 r2 r3 r5 r6 c2 c3 c4 | never
 7 | insult     | r1 r2 r3 r4 r6 c2 c3 c4 | stop
 7 | insult     | r3 r5 c2 c3 c4          | the swans are never for you
 7 | insult     | r2 r3 r6 c2 c3 c4       | the swans never stop
 7 | insult     | r2 r3 c2 c3 c4          | the swans never stop for you
 7 | invitation | r1 r2 r3 r4 r6 c1 c2    | go dancing
 7 | invitation | r1 r2 r3 r4 c1 c2       | go dancing on Saturday
 7 | invitation | r1 r2 r3 r5 r6 c1 c2    | shall we
 7 | invitation | r1 r2 r3 r6 c1 c2       | shall we go dancing
 7 | invitation | r1 r2 r3 c1 c2          | shall we go dancing on Saturday
 7 | invitation | r1 r2 r3 r5 c1 c2       | shall we on Saturday
 7 | promise    | r2 r3 r4 r5 r6 c1 c4    | I promise you
 7 | promise    | r3 r4 r5 r6 c1 c4       | I promise you two pounds a week
 7 | promise    | r2 r3 r4 r5 r6 c1 c2 c4 | promise you
 7 | promise    | r1 r3 r4 r5 r6 c1 c4    | two pounds a week
 8 | insult     | r1 r2 r3 r4 r6 c3 c4    | go hang
 8 | insult     | r1 r3 r5 r6 c1 c2 c4    | never come
 8 | insult     | r1 r2 r3 r6 c3 c4       | the bailiffs may go hang
 8 | invitation | r1 r2 r3 r5 c1 c2 c3    | after dark stay to supper
 8 | invitation | r1 r2 r3 r4 r5 c1 c2    | and stay to supper
 8 | invitation | r1 r2 r3 r5 r6 c1 c2 c4 | come
 8 | invitation | r1 r2 r3 r5 r6 c1 c2    | come after dark
 8 | invitation | r1 r2 r3 r5 c1 c2       | come after dark and stay to supper
 8 | invitation | r1 r2 r3 r6 c1 c2       | come after dark the key by the door
 8 | invitation | r1 r2 r3 c1 c2          | come after dark the key by the door and stay to supper
 8 | invitation | r1 r2 r3 r4 r5 c1 c2 c3 | stay to supper
 8 | payment    | r2 r3 r4 r5 r6 c3       | I have the money
 8 | payment    | r3 r4 r5 r6 c3          | I have the money and it is enclosed
 8 | payment    | r1 r3 r4 r5 r6 c3       | and it is enclosed
 8 | payment    | r1 r3 r4 r5 r6 c1 c2 c3 | enclosed
 8 | payment    | r2 r3 r4 r5 r6 c1 c3    | have the money
 8 | payment    | r2 r3 r4 r6 c1 c2 c3    | the money by the door
 8 | payment    | r3 r4 r5 r6 c1 c2 c3    | the money enclosed
 8 | plea       | r2 r4 r5 r6 c4          | I have not seen a crust in a week
 8 | plea       | r2 r3 r4 r5 r6          | I have not seen the money
 9 | apology    | r1 r2 r3 r5 r6 c2       | I plead guilty
 9 | apology    | r1 r2 r3 r6 c2          | I plead guilty to everything at once
 9 | apology    | r1 r2 r3 r6 c2 c4       | I plead to everything
 9 | apology    | r1 r2 r3 r5 r6 c1 c2 c3 | guilty
 9 | apology    | r1 r2 r3 r5 r6 c1 c2    | plead guilty
 9 | endearment | r3 r4 r5 r6 c3 c4       | you are the one thing
 9 | endearment | r4 r5 r6 c3 c4          | you are the one thing I hope for
 9 | insult     | r1 r2 r3 r4 r5 c1 c2 c3 | an ass
 9 | insult     | r1 r2 r3 r4 r5 c3       | the law is an ass
 9 | plea       | r1 r2 r4 r5 r6          | I hope for but expect no mercy
 9 | plea       | r1 r2 r4 r5 r6 c3       | I hope for mercy
 9 | plea       | r1 r2 r3 r5 r6 c2 c4    | I plead
 9 | plea       | r1 r2 r4 r5 r6 c1       | hope for but expect no mercy
 9 | plea       | r1 r2 r4 r5 r6 c1 c3    | hope for mercy
 9 | plea       | r1 r2 r4 r5 r6 c1 c2 c3 | mercy
 9 | plea       | r1 r2 r4 r6 c1 c2 c3    | mercy at once
 9 | promise    | r2 r3 r4 r5 r6 c1 c2 c4 | I swear
 9 | promise    | r3 r4 r5 r6 c1 c2 c4    | I swear to pay
 9 | promise    | r3 r4 r6 c1 c2 c4       | I swear to pay everything
 9 | promise    | r1 r3 r4 r6 c1 c2 c4    | to pay everything
10 | endearment | r1 r2 r6 c2 c3 c4       | I love you
10 | endearment | r1 r2 c2 c3 c4          | I love you still
10 | endearment | r2 r6 c2 c3 c4          | here I love you
10 | endearment | r2 c2 c3 c4             | here I love you still
10 | endearment | r1 r2 r3 r5 r6 c2 c3 c4 | love
10 | endearment | r1 r2 r3 r6 c2 c3 c4    | love you
10 | endearment | r1 r2 r3 c2 c3 c4       | love you still
10 | endearment | r1 r2 r3 r4 r6 c2 c3    | you for ever
10 | insult     | r1 r2 r4 r5 r6 c2       | I forgive the debt
10 | insult     | r1 r2 r3 r4 c1 c2 c3    | for ever goodbye
10 | insult     | r1 r2 r3 r4 r5 c1 c2 c3 | goodbye
10 | insult     | r2 r3 r4 r5 r6          | here is the end of the matter
10 | insult     | r3 r4 r5 r6 c1 c2 c3    | the matter is closed
10 | insult     | r3 r4 r6 c1 c2 c3       | the matter is closed for ever
10 | insult     | r3 r4 c1 c2 c3          | the matter is closed for ever goodbye
10 | insult     | r3 r4 r5 c1 c2 c3       | the matter is closed goodbye
10 | invitation | r1 r2 r3 r4 c1 c2 c4    | away with me
10 | invitation | r1 r2 r3 r6 c1 c2 c4    | run away
10 | invitation | r1 r2 r3 c1 c2 c4       | run away with me
10 | invitation | r1 r2 r3 r5 c1 c2 c4    | run with me
10 | payment    | r1 r3 r4 r5 r6 c3 c4    | all I have
10 | payment    | r3 r4 r5 r6 c3 c4       | here is all I have
10 | payment    | r3 r4 r5 c3 c4          | here is all I have still the swans stay
10 | plea       | r1 r2 r4 r5 r6 c3 c4    | I cannot
10 | plea       | r1 r2 r4 r5 r6 c1 c2 c4 | forgive
10 | plea       | r1 r2 r4 r5 r6 c1 c2    | forgive the debt
 5 courtesy | apology    | r4 r5 r6 c2 c3 c4       | I was too late
 5 courtesy | apology    | r1 r3 r4 r5 r6 c1 c3 c4 | sorry
 5 courtesy | apology    | r1 r3 r4 r5 r6 c3 c4    | was sorry
 5 courtesy | apology    | r1 r3 r4 r5 r6 c4       | was sorry to find it
 5 courtesy | apology    | r1 r4 r5 r6 c2 c3 c4    | was too late
 5 courtesy | insult     | r2 r4 r5 r6 c1 c2 c3    | Mr. Gall a goose
 5 courtesy | insult     | r4 r5 r6 c1 c2 c3       | Mr. Gall is a goose
 5 courtesy | insult     | r1 r2 r4 r5 r6 c2 c3 c4 | too late
 5 courtesy | insult     | r1 r2 r4 r6 c3 c4       | too late to pay a little
 5 courtesy | invitation | r2 r3 r5 r6 c4          | I must thank you but will you meet me
 5 courtesy | invitation | r1 r2 r3 r4 r5 c1 c3 c4 | at noon
 5 courtesy | invitation | r1 r2 r3 r4 r5 c1 c4    | at noon by the church
 5 courtesy | invitation | r1 r2 r3 r4 r5 c1       | at noon by the church clock
 5 courtesy | invitation | r1 r2 r3 r4 r5 c1 c2 c4 | by the church
 5 courtesy | invitation | r1 r2 r3 r4 r5 c3 c4    | on Friday at noon
 5 courtesy | invitation | r1 r2 r3 r4 r5 c4       | on Friday at noon by the church
 5 courtesy | invitation | r1 r2 r3 r4 r5          | on Friday at noon by the church clock
 5 courtesy | invitation | r1 r2 r3 r4 r5 c2 c4    | on Friday by the church
 5 courtesy | invitation | r1 r2 r3 r5 r6 c3 c4    | will you meet
 5 courtesy | invitation | r1 r2 r3 r5 r6 c4       | will you meet me
 5 courtesy | invitation | r1 r2 r3 r5             | will you meet me halfway on Friday at noon by the church clock
 5 courtesy | invitation | r1 r2 r3 r5 c4          | will you meet me on Friday at noon by the church
 5 courtesy | invitation | r1 r2 r3 r5 c3 c4       | will you meet on Friday at noon
 5 courtesy | invitation | r1 r2 r3 r5 r6 c1 c4    | you meet me
 5 courtesy | invitation | r1 r2 r3 r5 c1 c4       | you meet me at noon by the church
 5 courtesy | plea       | r1 r2 r4 r5 r6 c1 c2 c3 | a goose
 5 courtesy | plea       | r1 r2 r4 r5 r6 c1 c2    | spare a goose
 5 courtesy | plea       | r1 r2 r5 r6 c1 c2 c4    | spare me
 5 courtesy | plea       | r1 r2 r6 c1 c2 c4       | spare me this Christmas
 5 courtesy | plea       | r2 r5 r6 c1 c2 c4       | thank you but spare me
 5 courtesy | plea       | r2 r6 c1 c2 c4          | thank you but spare me this Christmas
 5 courtesy | plea       | r1 r2 r3 r5 r6 c3       | will you meet halfway
 5 courtesy | plea       | r1 r2 r3 r5 r6          | will you meet me halfway
 5 courtesy | plea       | r1 r2 r3 r5 r6 c1       | you meet me halfway
 5 courtesy | promise    | r2 r3 r4 r6 c3 c4       | I must pay a little
 5 courtesy | promise    | r2 r3 r4 c3 c4          | I must pay a little on Friday at noon
 5 courtesy | promise    | r2 r3 r4 r6 c4          | I must thank you but pay a little this Christmas
 5 courtesy | promise    | r2 r3 r4 r6 c2 c3 c4    | I pay
 5 courtesy | promise    | r2 r3 r4 c2 c3 c4       | I pay on Friday
 5 courtesy | promise    | r2 r3 r5 r6 c2 c3 c4    | I will
 5 courtesy | promise    | r2 r3 r5 c2 c3 c4       | I will on Friday
 5 courtesy | promise    | r2 r3 r6 c2 c3 c4       | I will pay
 5 courtesy | promise    | r2 r3 c2 c3 c4          | I will pay on Friday
 5 courtesy | promise    | r1 r2 r3 r4 r6 c1 c4    | a little this Christmas
 5 courtesy | promise    | r1 r2 r3 r4 r5 c2 c3 c4 | on Friday
 5 courtesy | promise    | r1 r2 r3 r4 r6 c3 c4    | pay a little
 5 courtesy | promise    | r1 r2 r3 r4 c3 c4       | pay a little on Friday at noon
 5 courtesy | promise    | r1 r2 r3 r4 r6 c4       | pay a little this Christmas
 5 courtesy | promise    | r1 r2 r3 r4             | pay a little this Christmas and the rest on Friday at noon by the church clock
 5 courtesy | promise    | r1 r2 r3 r4 c4          | pay a little this Christmas on Friday at noon by the church
 5 courtesy | promise    | r1 r2 r3 r4 c2 c3 c4    | pay on Friday
 5 courtesy | promise    | r1 r2 r3 r4 r6 c2 c4    | pay this Christmas
 5 courtesy | promise    | r1 r2 r3 r6 c2 c3 c4    | will pay
 5 courtesy | promise    | r1 r2 r3 c2 c3 c4       | will pay on Friday
 6 courtesy | endearment | r1 r2 r3 r4 c1 c2 c3    | brighten my whole year
 6 courtesy | endearment | r2 r4 r5 r6 c1 c2 c3    | you alone
 6 courtesy | endearment | r2 r4 r6 c1 c2 c3       | you alone brighten
 6 courtesy | endearment | r2 r4 c1 c2 c3          | you alone brighten my whole year
 6 courtesy | endearment | r2 r3 r4 r6 c1 c2 c3    | you brighten
 6 courtesy | endearment | r2 r3 r4 c1 c2 c3       | you brighten my whole year
 6 courtesy | endearment | r3 r4 r5 r6 c1 c2 c3    | you most
 6 courtesy | endearment | r3 r4 c1 c2 c3          | you most brighten my whole year
 6 courtesy | insult     | r1 r2 r5 r6 c1 c3 c4    | days numbered
 6 courtesy | insult     | r1 r3 r4 r5 r6 c3 c4    | give me less trouble
 6 courtesy | insult     | r1 r3 r4 r5 r6          | give me less trouble than most
 6 courtesy | insult     | r1 r3 r4 r5 r6 c1 c3 c4 | less trouble
 6 courtesy | insult     | r2 r3 r4 r5 r6 c4       | please take this calendar
 6 courtesy | insult     | r3 r4 r5 r6 c1 c3 c4    | take less trouble
 6 courtesy | insult     | r2 r3 r4 r5 r6 c1 c4    | take this calendar
 6 courtesy | insult     | r1 r2 r5 r6 c3 c4       | your days are numbered
 6 courtesy | payment    | r2 r3 r4 r6 c1 c3 c4    | take two pounds
 6 courtesy | payment    | r2 r3 r4 c1 c3 c4       | take two pounds today
 6 courtesy | payment    | r1 r2 r3 r4 r6 c1 c3 c4 | two pounds
 6 courtesy | payment    | r1 r2 r3 r4 c1 c3 c4    | two pounds today
 6 courtesy | plea       | r1 r2 r3 r5 r6 c1 c2 c4 | I cannot
 6 courtesy | plea       | r1 r2 r5 r6 c1 c2 c4    | for paying I cannot
 6 courtesy | plea       | r1 r3 r4 r6 c2 c3 c4    | give me more time
 6 courtesy | plea       | r1 r2 r3 r4 r6 c2 c3 c4 | more time
 6 courtesy | plea       | r2 r3 r4 r5 r6 c2 c3 c4 | please
 6 courtesy | plea       | r3 r4 r5 r6 c2 c3 c4    | please give me
 6 courtesy | plea       | r3 r4 r6 c2 c3 c4       | please give me more time
 6 courtesy | plea       | r2 r3 r4 r6 c2 c3 c4    | please more time
 8 courtesy | insult     | r2 r3 r5 r6 c1 c2 c4    | Mr. Gall cheap
 8 courtesy | insult     | r2 r5 r6 c1 c2 c4       | Mr. Gall is cheap
 8 courtesy | insult     | r1 r2 r5 r6 c2 c4       | a medal is tin cheap
 8 courtesy | insult     | r1 r2 r3 r5 r6 c1 c2 c4 | cheap
 8 courtesy | insult     | r1 r2 r5 r6 c1 c2 c4    | is cheap
 8 courtesy | insult     | r1 r2 r3 r4 r5 c1       | off with your hat
 8 courtesy | insult     | r1 r2 r3 r5 r6 c2 c3 c4 | tin
 8 courtesy | insult     | r1 r2 r3 r5 r6 c2 c4    | tin cheap
 8 courtesy | insult     | r1 r2 r3 r4 r6          | visit me with two pounds
 8 courtesy | insult     | r1 r2 r3 r4 r6 c2       | visit with two pounds
 8 courtesy | insult     | r1 r3 r5 r6 c1 c2 c4    | you cheap
 8 courtesy | invitation | r1 r2 r3 r4 r5 c2 c3 c4 | at teatime
 8 courtesy | invitation | r1 r3 r4 c2 c3 c4       | may visit at teatime
 8 courtesy | invitation | r1 r2 r3 r4 r6 c2 c3 c4 | visit
 8 courtesy | invitation | r1 r2 r3 r4 c2 c3 c4    | visit at teatime
 8 courtesy | invitation | r1 r2 r3 r4 r6 c3 c4    | visit me
 8 courtesy | invitation | r3 r4 r6 c2 c3 c4       | you may visit
 8 courtesy | invitation | r3 r4 c2 c3 c4          | you may visit at teatime
 8 courtesy | invitation | r2 r3 r4 r6 c3 c4       | you please visit me
 8 courtesy | invitation | r2 r3 r4 r6 c2 c3 c4    | you visit
 8 courtesy | invitation | r2 r3 r4 c2 c3 c4       | you visit at teatime
 8 courtesy | payment    | r2 r4 r5 r6 c1 c2 c3    | I enclosed
 8 courtesy | payment    | r2 r4 r6 c1 c2 c3       | I enclosed two pounds
 8 courtesy | payment    | r4 r5 r6 c1 c2 c3       | I have enclosed
 8 courtesy | payment    | r4 r6 c1 c2 c3          | I have enclosed two pounds
 8 courtesy | payment    | r3 r4 r6 c1 c2 c3       | I have two pounds
 8 courtesy | payment    | r1 r2 r4 r5 r6 c2 c3    | a medal enclosed
 8 courtesy | payment    | r1 r2 r4 r5 r6 c2       | a medal is enclosed
 8 courtesy | payment    | r1 r2 r4 r5 r6          | a medal which is enclosed
 8 courtesy | payment    | r1 r2 r4 r5 r6 c1 c2 c3 | enclosed
 8 courtesy | payment    | r1 r2 r4 r6 c1 c2 c3    | enclosed two pounds
 8 courtesy | payment    | r1 r4 r5 r6 c1 c2 c3    | have enclosed
 8 courtesy | payment    | r1 r4 r6 c1 c2 c3       | have enclosed two pounds
 8 courtesy | payment    | r1 r3 r4 r6 c1 c2 c3    | have two pounds
 8 courtesy | payment    | r1 r2 r4 r5 r6 c1 c2    | is enclosed
 8 courtesy | payment    | r1 r2 r4 r6 c1 c2       | is enclosed with two pounds
 8 courtesy | payment    | r1 r2 r3 r4 r6 c1 c2 c3 | two pounds
 8 courtesy | payment    | r1 r2 r3 r4 r6 c1 c2    | with two pounds
 8 courtesy | plea       | r1 r3 r4 c1 c3 c4       | let me off
 8 courtesy | plea       | r1 r3 r4 r5 c1 c3 c4    | let off
 8 courtesy | plea       | r2 r3 r4 r5 r6 c1 c3 c4 | please
 8 courtesy | plea       | r2 r3 r4 r5 r6 c1 c4    | please Mr. Gall
 8 courtesy | plea       | r3 r4 r6 c1 c3 c4       | please let me
 8 courtesy | plea       | r3 r4 c1 c3 c4          | please let me off
 9 courtesy | apology    | r1 r2 r4 r5 r6 c1 c2    | I confess
 9 courtesy | apology    | r2 r4 r5 r6 c1 c2 c3    | I confess
 9 courtesy | apology    | r2 r4 r5 c1 c2 c3       | I confess in full
 9 courtesy | apology    | r1 r2 r4 r5 c1 c2       | I confess this Easter in full
 9 courtesy | apology    | r1 r2 r4 r5 r6 c1 c2 c3 | confess
 9 courtesy | apology    | r1 r2 r4 r5 c1 c2 c3    | confess in full
 9 courtesy | endearment | r1 r2 r5 c1 c3 c4       | are dear to me
 9 courtesy | endearment | r1 r2 r3 r5 r6 c1 c3 c4 | dear
 9 courtesy | endearment | r1 r2 r3 r5 c1 c3 c4    | dear to me
 9 courtesy | endearment | r2 r5 r6 c1 c3 c4       | you are dear
 9 courtesy | endearment | r2 r5 c1 c3 c4          | you are dear to me
 9 courtesy | endearment | r2 r3 r5 r6 c1 c3 c4    | you dear
 9 courtesy | endearment | r2 r3 r5 c1 c3 c4       | you dear to me
 9 courtesy | insult     | r1 r2 r3 r4 r6 c1 c3 c4 | a thief
 9 courtesy | insult     | r1 r2 r4 r6 c1 c3 c4    | are a thief
 9 courtesy | insult     | r2 r3 r4 r5 r6 c1 c2 c4 | go
 9 courtesy | insult     | r1 r2 r5 r6 c3 c4       | the rates are wickedly dear
 9 courtesy | insult     | r1 r2 r3 r5 r6 c3 c4    | wickedly dear
 9 courtesy | insult     | r2 r3 r4 r6 c1 c3 c4    | you a thief
 9 courtesy | insult     | r2 r4 r6 c1 c3 c4       | you are a thief
 9 courtesy | insult     | r2 r4 c1 c3 c4          | you are a thief to me
 9 courtesy | insult     | r2 r3 r4 r5 r6 c1 c4    | you go
 9 courtesy | plea       | r1 r3 r4 r5 r6 c1 c2 c3 | credit
 9 courtesy | plea       | r1 r3 r4 r5 r6 c1 c2    | easy credit
 9 courtesy | plea       | r3 r4 r5 r6 c1 c2 c4    | go easy
 9 courtesy | plea       | r3 r4 r5 c1 c2 c4       | go easy this Easter
 9 courtesy | plea       | r1 r3 r4 r5 r6          | must offer a good payer easy credit
 9 courtesy | plea       | r1 r3 r4 r5 r6 c2 c3    | must offer credit
 9 courtesy | plea       | r1 r3 r4 r5 r6 c2       | must offer easy credit
 9 courtesy | promise    | r2 r3 r4 r6 c1 c2 c3    | I pay
 9 courtesy | promise    | r2 r3 r4 c1 c2 c3       | I pay in full
 9 courtesy | promise    | r2 r3 r5 r6 c1 c2 c3    | I will
 9 courtesy | promise    | r2 r3 r5 c1 c2 c3       | I will in full
 9 courtesy | promise    | r2 r3 r6 c1 c2 c3       | I will pay
 9 courtesy | promise    | r2 r3 c1 c2 c3          | I will pay in full
 9 courtesy | promise    | r1 r2 r3 r4 r5 c1 c2 c3 | in full
 9 courtesy | promise    | r1 r2 r3 r4 c1 c2 c3    | pay in full
 9 courtesy | promise    | r1 r2 r3 r4 r5 c2 c3    | the old loan in full
 9 courtesy | promise    | r1 r2 r3 r4 r5 c2       | the old loan this Easter in full
 9 courtesy | promise    | r1 r2 r3 r4 r5 c1 c2 c4 | this Easter
 9 courtesy | promise    | r1 r2 r3 r4 r5 c1 c2    | this Easter in full
 9 courtesy | promise    | r1 r2 r3 r6 c1 c2 c3    | will pay
 9 courtesy | promise    | r1 r2 r3 c1 c2 c3       | will pay in full
 5 private_note | apology    | r1 r4 r5 r6 c2          | fear the fault is perhaps all mine
 5 private_note | apology    | r1 r4 r5 r6 c1 c2       | the fault is all mine
 5 private_note | endearment | r2 r3 r4 r6 c1 c2 c3    | I for you
 5 private_note | endearment | r1 r2 r3 r6 c1 c2       | I shall wait for you
 5 private_note | endearment | r1 r2 r3 r6 c1 c2 c4    | I wait
 5 private_note | endearment | r1 r2 r4 r5 r6 c1 c2    | all mine
 5 private_note | endearment | r1 r2 r3 r4 r6 c1 c2 c3 | for you
 5 private_note | endearment | r1 r2 r3 r4 r6 c1       | here and wait for you
 5 private_note | endearment | r1 r2 r4 r5 r6 c1 c2 c3 | mine
 5 private_note | endearment | r1 r2 r4 r6 c1 c2 c3    | mine for you
 5 private_note | endearment | r1 r2 r3 r4 r6          | spend Christmas here and wait for you
 5 private_note | endearment | r1 r2 r3 r4 r6 c1 c2    | wait for you
 5 private_note | insult     | r1 r3 r4 r5 r6 c3 c4    | fear you cannot
 5 private_note | insult     | r1 r2 r3 r4 r5 c1 c2 c4 | pay
 5 private_note | insult     | r2 r3 r4 r5 r6 c1 c3 c4 | pay
 5 private_note | insult     | r2 r3 r4 r5 r6 c1 c4    | pay this sum
 5 private_note | insult     | r1 r2 r3 r4 r5 c1 c4    | so do pay
 5 private_note | insult     | r1 r2 r3 r4 r5 c1       | so do pay in person
 5 private_note | insult     | r2 r3 r4 r5 r6 c3 c4    | will you pay
 5 private_note | insult     | r2 r3 r4 r5 r6 c4       | will you pay this sum
 5 private_note | insult     | r1 r3 r4 r5 r6 c1 c3 c4 | you cannot
 5 private_note | insult     | r1 r3 r5 r6 c1 c3 c4    | you cannot add
 5 private_note | insult     | r1 r5 r6 c1 c3 c4       | you cannot even add
 5 private_note | invitation | r1 r2 r3 r4 r5 c2 c3 c4 | by my fire
 5 private_note | invitation | r1 r2 r4 c2 c3 c4       | perhaps spend Christmas by my fire
 5 private_note | invitation | r1 r2 r3 r4 r6 c2 c3 c4 | spend Christmas
 5 private_note | invitation | r1 r2 r3 r4 c2 c3 c4    | spend Christmas by my fire
 5 private_note | invitation | r2 r3 r4 r5 c2 c3 c4    | will you by my fire
 5 private_note | invitation | r2 r4 r6 c2 c3 c4       | will you perhaps spend Christmas
 5 private_note | invitation | r2 r4 c2 c3 c4          | will you perhaps spend Christmas by my fire
 5 private_note | invitation | r2 r3 r4 r6 c2 c3 c4    | will you spend Christmas
 5 private_note | invitation | r2 r3 r4 c2 c3 c4       | will you spend Christmas by my fire
 5 private_note | promise    | r1 r2 r3 r5 c1 c2 c4    | I pay
 5 private_note | promise    | r1 r2 r3 r5 r6 c1 c2    | I shall
 5 private_note | promise    | r2 r3 r5 r6 c1 c2 c3    | I shall
 5 private_note | promise    | r2 r3 r5 c1 c2 c3       | I shall in person
 5 private_note | promise    | r1 r2 r3 r5 c1 c2       | I shall pay in person
 5 private_note | promise    | r1 r2 r5 c1 c2 c4       | all I pay
 5 private_note | promise    | r1 r2 r3 r4 r5 c1 c2 c3 | in person
 5 private_note | promise    | r1 r2 r3 r4 r5 c1 c2    | pay in person
 5 private_note | promise    | r2 r3 r5 c1 c2 c4       | this sum I pay
 5 private_note | promise    | r2 r3 r4 r5 c1 c2       | this sum I pay in person
 6 private_note | endearment | r1 r3 r4 r5 r6 c4       | are you cold
 6 private_note | endearment | r2 r3 r5 r6 c1 c3 c4    | have my heart
 6 private_note | endearment | r1 r2 r3 r5 r6 c1 c3 c4 | my heart
 6 private_note | endearment | r1 r2 r3 r5 r6 c1 c3    | my heart in it
 6 private_note | endearment | r1 r2 r5 r6 c1 c3 c4    | warm my heart
 6 private_note | endearment | r1 r3 r4 r5 r6 c1 c4    | you cold
 6 private_note | endearment | r1 r3 r5 r6 c1 c3 c4    | you my heart
 6 private_note | endearment | r1 r5 r6 c1 c3 c4       | you warm my heart
 6 private_note | insult     | r1 r3 r4 r6 c2 c3 c4    | are no good
 6 private_note | insult     | r1 r2 r3 r4 r5 c3 c4    | do leave
 6 private_note | insult     | r1 r2 r3 r4 r5 c3       | do leave two pounds
 6 private_note | insult     | r1 r2 r3 r4 r5          | do leave with me two pounds
 6 private_note | insult     | r1 r2 r3 r4 r5 c1 c3 c4 | leave
 6 private_note | insult     | r1 r2 r3 r4 r5 c1 c3    | leave two pounds
 6 private_note | insult     | r1 r2 r3 r4 r5 c1       | leave with me two pounds
 6 private_note | insult     | r1 r2 r3 r5 r6 c1       | my heart is not in it
 6 private_note | insult     | r1 r2 r3 r4 r6 c2 c3 c4 | no good
 6 private_note | insult     | r1 r2 r3 r4 r6          | no good comes of skating on thin ice
 6 private_note | insult     | r1 r2 r3 r4 r6 c1 c2 c3 | on thin ice
 6 private_note | insult     | r1 r2 r3 r4 r6 c1 c2    | skating on thin ice
 6 private_note | insult     | r3 r4 r6 c2 c3 c4       | these mittens are no good
 6 private_note | insult     | r2 r3 r4 r6 c2 c3 c4    | these mittens no good
 6 private_note | insult     | r1 r3 r4 r5 c1 c3 c4    | you leave
 6 private_note | invitation | r2 r3 r4 r5 r6 c1 c2 c4 | come
 6 private_note | invitation | r2 r3 r4 r6 c1 c2 c4    | come skating
 6 private_note | invitation | r2 r3 r4 c1 c2 c4       | come skating with me
 6 private_note | invitation | r2 r3 r4 r5 c1 c2 c4    | come with me
 6 private_note | invitation | r1 r2 r3 r4 r5 c4       | do leave with me
 6 private_note | invitation | r1 r2 r3 r4 r5 c1 c4    | leave with me
 6 private_note | invitation | r1 r2 r3 r4 r6 c1 c2 c4 | skating
 6 private_note | invitation | r1 r2 r3 r4 c1 c2 c4    | skating with me
 6 private_note | invitation | r1 r2 r3 r4 r5 c1 c2 c4 | with me
 6 private_note | payment    | r1 r4 r5 r6 c1 c2 c3    | I enclose
 6 private_note | payment    | r1 r5 c1 c2 c3          | I enclose in it two pounds
 6 private_note | payment    | r1 r4 r5 c1 c2 c3       | I enclose two pounds
 6 private_note | payment    | r1 r2 r4 r5 r6 c1 c2 c3 | enclose
 6 private_note | payment    | r1 r2 r4 r5 c1 c2 c3    | enclose two pounds
 6 private_note | payment    | r2 r3 r4 r5 c1 c2 c3    | to hand two pounds
 6 private_note | payment    | r1 r2 r3 r4 r5 c1 c2 c3 | two pounds
 8 private_note | endearment | r2 r3 r5 r6 c2 c3 c4    | I do
 8 private_note | endearment | r2 r3 r5 c2 c3 c4       | I do today
 8 private_note | endearment | r2 r4 r5 r6 c2 c3 c4    | I dream
 8 private_note | endearment | r2 r4 r5 r6 c3 c4       | I must dream of you
 8 private_note | endearment | r1 r2 r4 r5 r6 c3 c4    | dream of you
 8 private_note | endearment | r1 r2 r4 r5 r6          | dream of you and sneeze
 8 private_note | insult     | r2 r3 r4 r5 r6 c2       | I charge for your violets
 8 private_note | insult     | r2 r3 r4 r5 r6          | I must charge for your violets
 8 private_note | insult     | r1 r3 r4 r5 r6 c1 c3 c4 | by mistake
 8 private_note | insult     | r2 r3 r4 r5 r6 c1 c2    | charge for your violets
 8 private_note | insult     | r1 r3 r4 r5 r6 c1 c2 c3 | make me
 8 private_note | insult     | r1 r4 r5 r6 c1 c2 c3    | make me sneeze
 8 private_note | insult     | r2 r3 r4 r5 r6 c1       | must charge for your violets
 8 private_note | insult     | r1 r3 r4 r5 r6 c3 c4    | sent by mistake
 8 private_note | insult     | r1 r2 r3 r4 r6 c4       | two pounds for me
 8 private_note | insult     | r1 r2 r3 r4 r6          | two pounds for me alone
 8 private_note | insult     | r4 r5 r6 c1 c2 c3       | your violets make me sneeze
 8 private_note | invitation | r1 r2 r3 r4 r5 c1 c4    | I am home
 8 private_note | invitation | r1 r2 r3 r4 r5 c1       | I am home by six
 8 private_note | invitation | r1 r2 r3 r5 r6 c4       | do kindly walk
 8 private_note | invitation | r1 r2 r3 r5 r6 c2 c4    | do walk
 8 private_note | invitation | r1 r2 r3 r4 r5 c1 c2    | home by six
 8 private_note | invitation | r1 r2 r3 r5 r6 c1 c4    | kindly walk
 8 private_note | invitation | r1 r2 r3 r4 r5 c4       | today I am home
 8 private_note | invitation | r1 r2 r3 r4 r5          | today I am home by six
 8 private_note | invitation | r1 r2 r3 r4 r5 c2       | today home by six
 8 private_note | invitation | r1 r2 r3 r5 r6 c1 c2 c4 | walk
 8 private_note | invitation | r1 r2 r3 r5 c1 c2 c4    | walk home
 8 private_note | invitation | r1 r2 r3 c1 c2 c4       | walk me home
 8 private_note | invitation | r1 r2 r3 r6 c1 c2       | walk round with me alone
 8 private_note | payment    | r3 r4 r6 c2 c3 c4       | I sent two pounds
 8 private_note | payment    | r3 r4 c2 c3 c4          | I sent two pounds today
 8 private_note | payment    | r1 r3 r4 r6 c2 c3 c4    | sent two pounds
 8 private_note | payment    | r1 r3 r4 c2 c3 c4       | sent two pounds today
 8 private_note | payment    | r1 r2 r3 r4 r6 c2 c3 c4 | two pounds
 8 private_note | payment    | r1 r2 r3 r4 c2 c3 c4    | two pounds today
 9 private_note | apology    | r3 r4 r6 c1 c2 c4       | all my mistake
 9 private_note | apology    | r1 r2 r3 r4 r6 c1 c4    | by mistake
 9 private_note | apology    | r1 r2 r3 r4 r6 c1 c2 c4 | mistake
 9 private_note | apology    | r1 r3 r4 r6 c1 c2 c4    | my mistake
 9 private_note | endearment | r1 r2 r3 r4 r5 c1 c2 c3 | all I ask
 9 private_note | endearment | r1 r2 r4 r5 c1 c2 c3    | are all I ask
 9 private_note | endearment | r2 r3 r4 r5 c1 c2 c3    | you all I ask
 9 private_note | endearment | r2 r4 r5 c1 c2 c3       | you are all I ask
 9 private_note | insult     | r1 r2 r3 r4 r6 c1 c2 c3 | a bad penny
 9 private_note | insult     | r1 r2 r4 r6 c1 c2 c3    | are a bad penny
 9 private_note | insult     | r1 r2 r3 r5 r6 c2 c3 c4 | forgotten
 9 private_note | insult     | r2 r3 r4 r6 c1 c2 c3    | you a bad penny
 9 private_note | insult     | r2 r4 r6 c1 c2 c3       | you are a bad penny
 9 private_note | invitation | r1 r2 r3 r4 r5 c3 c4    | an hour at Easter
 9 private_note | invitation | r1 r2 r3 r4 r5 c3       | an hour at Easter all I ask
 9 private_note | invitation | r1 r2 r3 r4 r5          | an hour at Easter over it is all I ask
 9 private_note | invitation | r2 r3 r4 r5 r6 c2 c3 c4 | let us
 9 private_note | invitation | r2 r3 r4 r5 c3 c4       | let us have an hour at Easter
 9 private_note | promise    | r1 r2 r5 r6 c1 c3 c4    | I promise
 9 private_note | promise    | r1 r2 r5 c1 c3 c4       | I promise Easter
 9 private_note | promise    | r1 r2 c1 c3 c4          | I promise by Easter
 9 private_note | promise    | r1 r2 r3 r4 c1 c3 c4    | by Easter
 9 private_note | promise    | r1 r3 r4 r5 r6 c1       | it is my duty
 9 private_note | promise    | r1 r3 r4 r5 r6 c1 c2    | my duty
 9 private_note | promise    | r1 r2 r3 r5 r6 c1 c3 c4 | promise
 9 private_note | promise    | r1 r2 r3 c1 c3 c4       | promise by Easter
