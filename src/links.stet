// The web of subjects. Each link can be followed either way, so its fact mentions both ends.
import ./subjects { Subject }

part links_proof

data Link { one: Subject, other: Subject, fact: Text }

fn link(one: Subject, other: Subject, fact: Str) -> Link { Link { one, other, fact } }

const web: List<Link> = [
  link(:bandstand, :brass_band, "The bandstand has survived every attempt of the brass band."),
  link(:bandstand, :car_parks, "People fall in love at a bandstand. At a car park they pay."),
  link(:bandstand, :deckchairs, "Ninety deckchairs face the bandstand, some of them willingly."),
  link(:bandstand, :fete, "The fete is opened from the bandstand, for the height advantage."),
  link(:bandstand, :paint, "The surveyor found the bandstand to be sixty per cent paint."),
  link(:bandstand, :pigeons, "The roof of the bandstand is held down chiefly by pigeons."),
  link(:bandstand, :queen_victoria, "Queen Victoria once saw our bandstand, and let it stay."),
  link(:bandstand, :rain, "In the bandstand one gets the same rain, but later."),
  link(:bandstand, :weddings, "Eleven weddings can be traced to the back of the bandstand."),
  link(:allotments, :bees, "The bees work the allotments harder than any of the tenants."),
  link(:allotments, :bypass, "The bypass goes round everything except the allotments."),
  link(:allotments, :hedgehogs, "Two of the allotments are, in law, let to hedgehogs."),
  link(:allotments, :marrows, "In August men sleep on the allotments, beside their marrows."),
  link(:allotments, :sheds, "The allotments have forty plots and fifty-three sheds."),
  link(:aunt_maud, :ferrets, "What we took for Aunt Maud's fur collar was two ferrets."),
  link(:aunt_maud, :hats, "No one ever saw Aunt Maud without a hat, including her doctor."),
  link(:aunt_maud, :jam, "Aunt Maud left me four hundred jars of jam, out of spite."),
  link(:aunt_maud, :seances, "Aunt Maud never missed a seance, and has not missed one since."),
  link(:aunt_maud, :weddings, "Aunt Maud went to weddings for the part where one may object."),
  link(:bees, :jam, "The bees regard jam as unfair competition."),
  link(:bees, :trousers, "It takes only one bee to change a man's view of his trousers."),
  link(:bees, :vicar, "The vicar keeps bees, as they are a larger congregation."),
  link(:belgium, :brass_band, "The brass band toured Belgium, and Belgium wrote to the embassy."),
  link(:belgium, :buses, "One of our buses reached Belgium by following the diversion signs."),
  link(:belgium, :cheese, "Our twin town in Belgium sends a cheese each year, or the same one."),
  link(:belgium, :eels, "In Belgium they serve eels in a green sauce, and look you in the eye."),
  link(:belgium, :pigeons, "Our finest racing pigeon was released in Belgium, and settled there."),
  link(:brass_band, :red_lion, "The brass band marches fastest in the direction of the Red Lion."),
  link(:brass_band, :tubas, "The brass band has five tubas and no tune."),
  link(:buses, :bypass, "The buses took to the bypass so well that they no longer call here."),
  link(:buses, :car_parks, "We should need no car parks if the buses were more than a rumour."),
  link(:buses, :clocks, "You can set your clock by our buses, if you do not care for it."),
  link(:buses, :umbrellas, "Every umbrella in this town ends its days on a bus."),
  link(:bypass, :car_parks, "From eight until ten the bypass is our largest car park."),
  link(:bypass, :hedgehogs, "The bypass has a tunnel for hedgehogs, with a sign, in English."),
  link(:bypass, :romans, "The Romans built a road in a month. The bypass took 19 years."),
  link(:canal, :drains, "The canal differs from the drains in having a towpath."),
  link(:canal, :eels, "What appears to be a current in the canal is eels."),
  link(:canal, :fog, "In fog, the canal looks very like Station Road."),
  link(:canal, :geese, "The canal belongs to the Crown, but is administered by geese."),
  link(:canal, :submarines, "Not one enemy submarine has ever got up our canal."),
  link(:car_parks, :paint, "A car park is only a field that has been got at with paint."),
  link(:car_parks, :romans, "One cannot dig a car park in this county without disturbing a Roman."),
  link(:cheese, :fete, "The fete used to roll a cheese down the hill, until it hit someone."),
  link(:cheese, :moon, "I was forty before I was properly told about the moon and cheese."),
  link(:cheese, :red_lion, "The cheese roll at the Red Lion is mentioned in the deeds."),
  link(:clocks, :library, "The library clock was asked to tick more quietly, and stopped."),
  link(:clocks, :moon, "The church clock shows the phases of the moon, though not of ours."),
  link(:clocks, :queen_victoria, "Our clock was stopped for Queen Victoria, who may be back."),
  link(:cricket, :deckchairs, "Cricket was devised to give deckchairs something to point at."),
  link(:cricket, :knees, "I gave my left knee to cricket, and cricket did not want it."),
  link(:cricket, :rain, "Rain is the best bowler that our cricket club has ever had."),
  link(:cricket, :tea, "Cricket is the long interval on either side of tea."),
  link(:custard, :drains, "The school's custard has twice defeated the drains."),
  link(:custard, :paint, "The paint in this chamber is listed by its makers as Cold Custard."),
  link(:custard, :pantomime, "The pantomime gets through more custard than the hospital."),
  link(:custard, :toffee, "Custard, if left with me, becomes toffee."),
  link(:deckchairs, :dentist, "Our dentist began in practice with a deckchair and a torch."),
  link(:deckchairs, :knees, "A deckchair, like a knee, folds in one direction without warning."),
  link(:dentist, :library, "The dentist's magazines are older than anything in the library."),
  link(:dentist, :toffee, "It is not widely known that the dentist owns the toffee shop."),
  link(:dentist, :tubas, "The dentist can tell a tuba player from across the street."),
  link(:drains, :ferrets, "We inspect the drains by ferret, and await the report."),
  link(:drains, :rain, "When it rains, our drains give generously."),
  link(:drains, :romans, "The Romans laid our drains, and the guarantee has now run out."),
  link(:eels, :jam, "Eels will set in a jar like jam, and should therefore be labelled."),
  link(:eels, :moon, "Eels cross wet fields by the light of the moon, without permission."),
  link(:ferrets, :red_lion, "The Red Lion will serve a ferret, if accompanied."),
  link(:ferrets, :trousers, "A ferret looks on a pair of trousers as a choice of two routes."),
  link(:fete, :jam, "No fete has ended without an allegation about jam."),
  link(:fete, :marrows, "The fete weighs its marrows in the presence of a solicitor."),
  link(:fete, :vicar, "At the fete one may throw a sponge at the vicar. Some bring their own."),
  link(:fog, :rain, "Fog is only rain that has not been through committee."),
  link(:fog, :seances, "Much of what appeared at the seances was later found to be fog."),
  link(:fog, :submarines, "Driving in fog, I am told, is just like commanding a submarine."),
  link(:geese, :pigeons, "A goose is what a pigeon would be if it had ambition."),
  link(:geese, :romans, "The Romans were saved by geese, who have traded on it ever since."),
  link(:geese, :tubas, "The low F of a tuba is, to a goose, a proposal."),
  link(:hats, :hedgehogs, "In a poor light, one should never assume a hedgehog is one's hat."),
  link(:hats, :moths, "The mayor's hat is now mostly moth."),
  link(:hats, :pigeons, "It is because of pigeons that I wear a hat."),
  link(:hats, :weddings, "A wedding is a meeting of hats at which two people are also present."),
  link(:hedgehogs, :sheds, "Under every shed there is a hedgehog who considers it his upstairs."),
  link(:knees, :ladders, "My knee knows a ladder when it sees one."),
  link(:knees, :weddings, "Every wedding begins with somebody's knee. Mine locked."),
  link(:ladders, :paint, "No paint was ever needed at the height one's ladder reaches."),
  link(:ladders, :library, "The library's ladder has wheels, but no brakes."),
  link(:ladders, :sheds, "My ladder is two feet longer than my shed, and both have suffered."),
  link(:library, :moths, "The moths have got further through Gibbon than anyone at the library."),
  link(:library, :seances, "The library holds seances, in the hope of recovering some fines."),
  link(:marrows, :submarines, "A good marrow has the lines of a submarine, and the flavour."),
  link(:marrows, :tea, "The great marrow men feed them on cold tea, through a wick."),
  link(:moon, :moths, "Every moth is trying to get to the moon, by way of my porch."),
  link(:moths, :trousers, "Moths will pass a whole wardrobe to reach one's best trousers."),
  link(:pantomime, :queen_victoria, "Our Queen Victoria is often taken for a pantomime dame."),
  link(:pantomime, :trousers, "In a pantomime, no one is in the trousers one would expect."),
  link(:pantomime, :vicar, "The vicar is the back half of the pantomime horse, out of humility."),
  link(:queen_victoria, :seances, "Queen Victoria came to a local seance, but left early."),
  link(:queen_victoria, :tea, "Queen Victoria was once offered tea here. We have kept it."),
  link(:rain, :umbrellas, "An umbrella gathers up the rain and puts it down one's neighbour."),
  link(:red_lion, :submarines, "The snug at the Red Lion has the air supply of a submarine."),
  link(:sheds, :tubas, "A by-law confines the practice of the tuba to sheds."),
  link(:tea, :toffee, "The tea at the bottom of this council's urn is technically toffee."),
  link(:toffee, :umbrellas, "One toffee, left in an umbrella, will keep it shut for life."),
  link(:umbrellas, :vicar, "The vicar has sixty umbrellas, and has never bought one."),
  link(:vicar, :weddings, "After a run of weddings, the vicar asks if I take this sherry."),
]

fn Link.joins(self, from: Subject, to: Subject) -> Bool {
  (@one == from and @other == to) or (@one == to and @other == from)
}

// This is kept apart from `joins`, so that a slip there can't change the claims too.
spec fn has_ends(link: Link, from: Subject, to: Subject) -> Bool {
  (link.one, link.other) == (from, to) or (link.other, link.one) == (from, to)
}

pub fn are_linked(from: Subject, to: Subject) -> Bool {
  claim result == any link in web { has_ends(link, from, to) }

  web.any(link => link.joins(from, to))
}

// Returns the sentence that gets a speaker from one subject to the other, if they're linked.
pub fn fact_linking(from: Subject, to: Subject) -> Text? {
  claim (result is not none) == are_linked(from, to)
  claim if result is some(fact) {
    any link in web { has_ends(link, from, to) and link.fact == fact }
  }

  web.first_where(link => link.joins(from, to))?.fact
}

// `barred` is the subjects that a way has to go round. The open ones always are, and so are the
// sore ones for a two-link move or a hint.
pub spec fn is_way_on(from: Subject, to: Subject, barred: [Subject]) -> Bool {
  are_linked(from, to) and to != :bandstand and not barred.has(to)
}

// Returns the subjects that a speaker could digress to next.
pub fn ways_on(from: Subject, barred: [Subject]) -> List<Subject> {
  claim every way: Subject { result.has(way) == is_way_on(from, way, barred) }

  Subject.all.filter(way => way != :bandstand and not barred.has(way) and are_linked(from, way))
}

// Can a speaker get to `to` in at most this many digressions?
spec fn is_within(steps: Int, from: Subject, to: Subject, barred: [Subject]) -> Bool {
  from == to
    or (steps > 0 and any way: Subject {
      is_way_on(from, way, barred) and is_within(steps - 1, way, to, barred)
    })
}

// A hint is a way on that leads to `to`, and no other way on leads there sooner. It's none only if
// none leads there at all.
pub spec fn is_best_hint(hint: Subject?, from: Subject, to: Subject, barred: [Subject]) -> Bool {
  (if hint is some(first) {
    is_way_on(from, first, barred) and any steps: Int { is_within(steps, first, to, barred) }
  })
    and every way: Subject, steps: Int {
      if is_way_on(from, way, barred) and is_within(steps, way, to, barred) {
        hint is some(first) and is_within(steps, first, to, barred)
      }
    }
}

// Returns the next subject on a shortest way to `to` that keeps clear of the bandstand and of the
// `barred` subjects, or none if there's no such way.
pub fn first_step(from: Subject, to: Subject, barred: [Subject]) -> Subject? {
  claim is_best_hint(result, from, to, barred)

  // The search spreads back from `to`, a link at a time, until it meets one of the ways on.
  ways = ways_on(from, barred)
  var near: List<Subject> = [to]
  var steps = 0
  loop {
    // `near` is just the subjects that are within `steps` of the goal, and no way on is nearer.
    invariant steps >= 0 and are_all_within(steps, near, to, barred)
    invariant steps == 0 or every way in ways { not is_within(steps - 1, way, to, barred) }

    if ways.first_where(way => near.has(way)) is some(way) {
      proof first_met_is_best(steps, way, from, to, barred)
      return way
    }

    wider = one_link_wider(near, barred)
    proof search_widens(steps, near, wider, to, barred)
    if wider.all(subject => near.has(subject)) {
      proof stalled_search_has_no_hint(steps, from, to, barred)
      return none
    }

    near = wider
    steps += 1
  }
}

fn one_link_wider(near: [Subject], barred: [Subject]) -> List<Subject> {
  claim every from: Subject {
    result.has(from) == (near.has(from) or leads_to_any(from, near, barred))
  }

  prove every from: Subject { Subject.all.has(from) }
  Subject.all.filter(from => near.has(from) or leads_to_any(from, near, barred))
}

fn leads_to_any(from: Subject, goals: [Subject], barred: [Subject]) -> Bool {
  claim result == any goal in goals { is_way_on(from, goal, barred) }

  goals.any(goal => goal != :bandstand and not barred.has(goal) and are_linked(from, goal))
}

// Returns the subjects that can be opened in at most this many digressions from the bandstand,
// without opening any that's `barred`.
pub fn within_reach(steps: Int, barred: [Subject]) -> List<Subject> {
  var reached = List<Subject>(), frontier: List<Subject> = [:bandstand]
  for _ in 0..steps {
    frontier = Subject.all.filter(to => {
      to != :bandstand
        and not barred.has(to)
        and not reached.has(to)
        and frontier.any(from => are_linked(from, to))
    })

    reached.extend(frontier)
  }

  reached
}
