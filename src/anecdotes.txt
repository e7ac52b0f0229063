subject: allotments
title: the thing that Mr Noakes dug up
opening: Plot nineteen, Chairman, has been worked since 1961 by Mr Noakes, who has never grown
  anything but is admired for his depth. Last spring, at eleven feet, his spade rang on a metal lid.
question: What did Noakes dig up?
ending: It was the gas main. Mr Noakes came down on plot four, and has applied to keep both.

subject: aunt_maud
title: the reading of Aunt Maud's will
opening: My aunt was a small woman, but it was all in one place. At the reading of her will the
  solicitor got as far as the ninth codicil, turned grey, and asked if we might send out the
  children.
question: What was in the ninth codicil?
ending: The ninth codicil was the rest of us in order of preference. I came after the piano tuner.

subject: bees
title: the swarm in the ballot box
opening: The bee, Chairman, gets through a great deal of business without ever forming a working
  party. At the by-election of 1987 a swarm got into the ballot box, and the law required a count.
question: Who counted the ballot box?
ending: The box was counted once, very fast. The majority was two, and nobody asked for a recount.

subject: belgium
title: the speech at the twinning dinner
opening: I will hear nothing against Belgium, which has always been on the way to somewhere. At the
  twinning dinner I gave the toast in Flemish, from a phrase book, and the burgomaster burst into
  tears.
question: What did you say to the Belgians?
ending: It appears that I had ceded them the swimming baths. They have been very good about it.

subject: brass_band
title: the contest at which the band split in two
opening: Our band has been described by a national adjudicator as "present". At the county contest
  the cornets turned over two pages at once, and for six minutes the band was playing two pieces.
question: How did the band get on?
ending: They finished together, for the first time ever, and were placed both second and fifth.

subject: buses
title: a long wait for the number 9
opening: I once waited for the number 9 so long that I was put on the electoral roll at the stop. At
  last, towards dusk on the Thursday, I saw two lights come over the hill, side by side.
question: Did the bus ever come?
ending: It was two bicycles. They had set out to look for the bus, and asked if I had any news.

subject: bypass
title: the opening of the bypass
opening: The bypass was built from both ends at once, by two firms who were not on speaking terms.
  On the day that they were to meet, the Minister stood ready with the scissors, listening to the
  diggers.
question: Did the two ends meet?
ending: They passed each other at forty yards, which is how we come to have a dual carriageway.

subject: canal
title: the draining of the canal
opening: The canal was dug to bring us coal, and now takes away our shopping trolleys. In 1978 some
  men who were dredging it found a heavy chain on the bottom and, being thorough, pulled it.
question: What was on the end of the chain?
ending: It was the plug. The canal was next seen in the cellar of the Bowls Club.

subject: car_parks
title: the man on level three
opening: I have nothing against car parks, for those who like to lose things in rows. My neighbour
  drove into the multi-storey one Easter, mislaid his ticket, and refused on principle to pay the
  full day.
question: Did your neighbour ever get out?
ending: He is still on level three. He has put in some runner beans, and says the schools are good.

subject: cheese
title: the cheese in the Town Hall safe
opening: Our local cheese, Dawdling Blue, is not so much made as cornered. One was locked in the
  Town Hall safe in 1952 for the Coronation, and forgotten. Last March the Treasurer heard it shift.
question: What about the cheese in the safe?
ending: We opened the safe with the fire brigade present. It had eaten the accounts, and we passed
  our audit.

subject: clocks
title: the night the clock struck thirty-one
opening: I never look at a clock, Chairman, and I would urge members not to do so now. One night the
  church clock struck thirty-one, and old Mr Gedge sat up in bed and said a thing I have never
  forgotten.
question: What did Mr Gedge say?
ending: Mr Gedge said, "Get up, Edna, it's later than it has ever been."

subject: cricket
title: the last ball against Upper Dawdling
opening: I batted at eleven for twenty years, there being no twelve. Against Upper Dawdling, with
  six needed off the last ball, I shut my eyes, swung, and felt something go clean over the
  pavilion.
question: Was it a six or wasn't it?
ending: It was the bat. I was bowled, but it remains the longest hit ever made on the ground.

subject: custard
title: the wager on the school custard
opening: At my school the custard was served by the slice. The skin was of such quality that a boy
  named Pargeter bet a shilling that he could walk across the big vat, and took off his shoes.
question: Did Pargeter get across?
ending: Pargeter got across, and back, and has never since found anything to live up to it.

subject: deckchairs
title: the alderman in the deckchair
opening: The deckchair is the only furniture that fights back. In 1966 one closed on Alderman Tripp
  so completely that the attendant, who was new, stacked him with the others and locked up for the
  winter.
question: Who let Alderman Tripp out?
ending: Alderman Tripp was found on the Monday, and charged for three days' hire.

subject: dentist
title: a question that the dentist asked
opening: Our dentist likes to talk, and puts in both hands before he asks a question. Last June he
  asked me something that I did not catch, and I said "Aah", and he wept and shook me by the foot.
question: What had you agreed to?
ending: I am godparent to the dentist's twins. I go back in June, and am dreading it.

subject: drains
title: the door in the main drain
opening: Members who have not walked the main drain cannot claim to know this town. I did so in
  1994, and some way beneath the High Street I came upon a green door, with a knocker, and a bottle
  of milk.
question: Who was behind the green door?
ending: Behind the door was our Complaints Department. It had wondered why things were so quiet.

subject: eels
title: the eel that came by post
opening: The eel swims four thousand miles to get here, which is more than the tourists will. I was
  once sent a live one by post, in error, and on opening the parcel in the hall I found it empty.
question: Where had the eel got to?
ending: We had been using the eel as a draught excluder. It was a good one, and we were sorry to
  lose it.

subject: ferrets
title: the ferret in the organ
opening: A ferret is a length of pure curiosity with teeth at one end. One named Gladstone got into
  the church organ before the Bishop's visit, and settled, as we later worked out, in the top C.
question: What happened to the ferret?
ending: Gladstone came out in the last verse, at some speed, and was fielded by the Bishop.

subject: fete
title: the tombola prize that nobody had given
opening: The same bottle of bath salts has been won at our fete every year since Suez. But one year
  there was a prize on the tombola that nobody remembered giving: a plain brown suitcase, slightly
  warm.
question: What was in the suitcase?
ending: The suitcase held the ventriloquist's partner and a flask of soup. They had had words.

subject: fog
title: the procession in the great fog
opening: In the great fog of 1962 one could not see one's own point of view. I drove home by
  following the lamps of the car in front, for nine miles, until it stopped dead and I ran into the
  back of it.
question: Why did the car in front stop?
ending: I asked the fellow why he had stopped without a signal. He said that he was in his garage.

subject: geese
title: the goose that attended Planning
opening: I do not say that geese are evil, Chairman, only that they have never denied it. One walked
  into the Planning Committee in 1998, took the seat by the radiator, and was still there at the
  vote.
question: How did the goose vote?
ending: The goose voted against, and was the only member who had been to look at the site.

subject: hats
title: the hat that blew off on the bridge
opening: My father held that a man without a hat was merely a draught. His bowler blew off on the
  town bridge in 1949, and he thought no more about it until, thirty years later, there was a knock
  at the door.
question: Who was at your father's door?
ending: It was a man about the meter. We never saw the hat again. I did not say that it was
  connected.

subject: hedgehogs
title: the hedgehog that was nursed all winter
opening: I yield to nobody in my regard for the hedgehog. I once found one motionless on the step,
  and kept it all winter in the airing cupboard with a saucer of milk. In April I took it to the
  vet.
question: What did the vet say?
ending: The vet said that it was a boot scraper, but that he had never seen one in better condition.

subject: jam
title: the great damson scandal
opening: Mrs Oakes won the damson class nineteen years running, and has no damson tree. In the
  twentieth year the judge held her jar up to the light, frowned, and sent for a pair of tweezers.
question: What was in Mrs Oakes's jam?
ending: It was the price. She was stripped of her rosettes, and the cup was sent on to the Co-op.

subject: knees
title: the knee that foretells the weather
opening: My left knee foretells the weather, and is consulted by farmers. But one morning in 1987 it
  gave a twinge that I had never had before, a sort of long and two shorts, and I rang the
  coastguard.
question: What was the knee trying to say?
ending: I had put my leg through the pocket with my keys in. But the lifeboat had a nice run out.

subject: ladders
title: the man who was left on the Town Hall roof
opening: This council owns one ladder, and it must be signed back in by five. At five to five on
  Jubilee Day it was duly signed back in, and it was some time before anyone thought of Mr Binns.
question: Is Binns still on the roof?
ending: Mr Binns was got down on the Tuesday, and reprimanded for being on the roof without a
  ladder.

subject: library
title: the book that was sixty years overdue
opening: Our library has eleven thousand books, of which the same nine are always out. Last year a
  very old man laid one on the counter, sixty years overdue, and asked to see the librarian alone.
question: What was the overdue book?
ending: The book was "Speed Reading in a Weekend". He wanted to renew it.

subject: marrows
title: the marrow that ticked
opening: Nobody has ever wanted a marrow, Chairman. One grows them at people. Mr Huggett's entry in
  1983 was ten pounds heavier than its size could explain, and in the hush of the tent it was heard
  to tick.
question: Why did the marrow tick?
ending: It had grown round Mr Huggett's alarm clock. It went off during the judging, in both senses.

subject: moon
title: the council's letter about the moon
opening: The moon lights this town for half of every month, and has never been thanked. In 1969 this
  council wrote to ask the Americans to be careful with it, and eleven weeks later we had a reply.
question: What did the Americans say?
ending: The Americans said that they had left it as they found it, apart from some parking.

subject: moths
title: the unfurling of the town banner
opening: The moth asks for little, and takes it from the middle. They had our town banner for a
  whole winter, with the motto NOTHING WITHOUT LABOUR, and we unfurled it unchecked before the Lord
  Lieutenant.
question: What did the banner say?
ending: The banner said NOTHING. The Lord Lieutenant thought it the best summary he had seen.

subject: paint
title: the bench that would not dry
opening: I have watched paint dry, Chairman, and I came here tonight with that to compare it to. One
  bench in the park, painted in 1971, has never dried at all, and a man came from Cambridge to find
  out why.
question: Why won't the bench dry?
ending: It emerged that whenever our painter sees the WET PAINT sign, he feels that he should make
  it true.

subject: pantomime
title: the night the pantomime horse fell out
opening: Our pantomime has been Aladdin since 1955, as we have the lamp. One year the two halves of
  the horse quarrelled in the interval, and in the second act they were seen to make for different
  exits.
question: What became of the horse?
ending: The horse reached a length of nineteen feet. The Gazette praised it as a dachshund.

subject: pigeons
title: the pigeon that came home late
opening: People call the pigeon common, but it has sat on more statesmen than this council ever
  will. One came down in my garden in 1982, very tired, with a War Office message still tied to its
  leg.
question: What was the pigeon's message?
ending: The message said "Disregard previous pigeon". I have been uneasy ever since.

subject: queen_victoria
title: the one thing Queen Victoria said here
opening: Queen Victoria spent four minutes in this town, owing to a signal failure. The Mayor ran
  beside the carriage with an address, and Her Majesty lowered the window and spoke five words.
question: What were the Queen's five words?
ending: Her Majesty said, "Why have we stopped here?" It is on the coat of arms, in Latin.

subject: rain
title: the week in which it did not rain
opening: We get nine kinds of rain here, and I propose to take them in order. But first I must
  mention the drought of 1976, when the council hired a rainmaker, who asked for ten pounds and a
  free hand.
question: Did the rainmaker make it rain?
ending: The rainmaker washed his car, hung out his sheets and announced a picnic. We lost the
  bridge.

subject: red_lion
title: the regular in the corner of the Red Lion
opening: The Red Lion has not changed its landlord, its carpet or its mind since 1970. Old Seth sat
  in the corner every night without a word, until one evening he set down his glass and cleared his
  throat.
question: What did old Seth say?
ending: Seth said, "This isn't the Crown." He finished his pint, and we never saw him again.

subject: romans
title: the Roman tablet under the High Street
opening: The Romans were here for four hundred years, most of it waiting for planning permission. A
  tablet of theirs was dug up in the High Street, and a professor spent six years on the
  inscription.
question: What did the tablet say?
ending: The tablet says that the High Street will be closed for about a fortnight.

subject: seances
title: the message from the late Town Clerk
opening: I keep an open mind about the beyond, having been to Kettering. At one sitting the table
  rose, the lamp burned blue, and the glass spelled out that it was the late Town Clerk, on a matter
  of urgency.
question: What did the late Town Clerk want?
ending: The late Town Clerk wished to send his apologies for absence.

subject: sheds
title: the shed with no door
opening: A shed is where a man goes to be near his tins. My brother-in-law built his from the
  inside, to get the joints right, and it was only as he drove the last nail that he noticed how
  dark it was.
question: Is he still in that shed?
ending: My sister offered to fetch a saw. He said that there was no hurry, and that was in May.

subject: submarines
title: the submarine that the town adopted
opening: We are eighty miles from the sea, Chairman, but we have never been complacent. In the war
  this town adopted a submarine, and knitted for it, and in 1946 the Admiralty wrote to say what we
  had done.
question: What had we done to the submarine?
ending: There had been a muddle over the pattern, and we had knitted a cover for it. They said it
  fitted.

subject: tea
title: the cleaning of the council urn
opening: This council's urn has not been off the boil since the Abdication. A new caretaker once
  took it upon himself to clean it, and when he had chipped his way to the bottom he found something
  there.
question: What was at the bottom of the urn?
ending: At the bottom of the urn was the teabag. He had the sense to put it back.

subject: toffee
title: the toffee that was passed round on budget night
opening: Dawdling toffee is sold by weight and removed by appointment. On budget night in 1991
  somebody passed a bag along the opposition benches, just before the Chairman asked if there were
  any objections.
question: Were there any objections?
ending: The budget went through in silence. The Leader of the Opposition objected on the Friday.

subject: trousers
title: the trousers that came back from the cleaner's
opening: I shall be brief on trousers. The cleaner's once sent me home with a stranger's pair, which
  fitted better than my own, and in the pocket was a key and a note saying "Thursday. Tell no one."
question: What happened on the Thursday?
ending: I went on the Thursday, and I am now treasurer of something. I have never liked to ask what.

subject: tubas
title: the blockage in the second tuba
opening: The tuba is eighteen feet of plumbing with a man hiding behind it. Our second tuba produced
  no note at all for three seasons, until one Armistice Day he took a deeper breath than usual.
question: What came out of the tuba?
ending: Out of the tuba came a cheese sandwich, two ping-pong balls, and the whole of the three
  seasons.

subject: umbrellas
title: the umbrella that was taken by mistake
opening: Nobody owns an umbrella, Chairman. One merely has it next. I once took a lady's by mistake,
  and was spoken to. That same evening, having fetched six of my own from the mender's, I met her on
  the bus.
question: What did the lady on the bus say?
ending: The lady looked at the six umbrellas and said, "I see you have had a good day."

subject: vicar
title: the sermon that the vicar mislaid
opening: Our vicar is a saintly man who has never been known to find his glasses. One Sunday he went
  up into the pulpit with the boiler manual in place of his sermon, and did not notice until page
  forty.
question: How did the sermon go down?
ending: There were three conversions, Chairman, one of them to gas.

subject: weddings
title: the objection at Cousin Enid's wedding
opening: I always cry at weddings, having usually been asked to pay. At my cousin Enid's, when we
  came to any just cause or impediment, the west door crashed open and a man in oilskins cried,
  "Stop!"
question: Who was the man in oilskins?
ending: The man in oilskins had the wrong church. But Enid took one look at him, and they have four
  children.
