// The undecided councillors of a rematch, and the subjects that win and lose them.
import random
import ./links
import ./listeners { Listener }
import ./subjects { Subject }

pub table Waverer | label: Str  | full_name: Str {
  wimbush         | "WIMBUSH"   | "Cllr Wimbush"
  prewitt         | "PREWITT"   | "Cllr Prewitt"
  lady_orme       | "LADY ORME" | "Cllr Lady Orme"
  sprigg          | "SPRIGG"    | "Cllr Sprigg"
}

pub type Side = undecided | friend | against

// What they say when the speaker finishes their pet.
pub fn Waverer.pledge(self, pet: Str) -> Text {
  match self {
    :wimbush =>
      "I came in with an open mind, and {pet} got in. On the one hand I am with you, and I "
        + "have looked at the other hand, and so is that."
    :prewitt =>
      "I have costed your remarks on {pet}, and they come out at fourpence under budget. I "
        + "have not been so moved since decimalisation. You have my vote. I shall need a receipt."
    :lady_orme => "My late husband used to go on about {pet}, but he never once got to the end. So "
      + "that is how it comes out. You may have my vote. Somebody will bring it round."
    :sprigg => "I only came in about a skip permit, and they swore me in. But that bit about {pet} "
      + "was the first thing I've understood since May. Which hand do I put up?"
  }
}

// What they say when the speaker opens their sore subject.
pub fn Waverer.protest(self, sore: Str) -> Text {
  match self {
    :wimbush => "I can see both sides of most things, but not of {sore}. I am against you. Oh! Is "
      + "this what an opinion feels like? I don't care for it."
    :prewitt => "I lost eleven pounds forty on {sore} in 1983, and I had asked that it never be "
      + "mentioned. I am writing you off, Councillor. In ink."
    :lady_orme => "One does not mention {sore} in front of an Orme. We have not forgiven Cromwell, "
      + "and he was briefer."
    :sprigg => "Mum said if anyone started on {sore} I was to vote against them and come straight "
      + "home. She's outside in the van. She can hear you."
  }
}

pub fn roll_call(waverers: [Waverer]) -> Text {
  if waverers.is_empty() { "nobody" } else { waverers.map(waverer => waverer.full_name).join(", ") }
}

// Both lists are in the order of the waverers.
pub data Deal { pets: List<Subject>, sores: List<Subject> } where pets.size == 4 and sores.size == 4

pub fn Deal.pet_of(self, waverer: Waverer) -> Subject { @pets[Int(waverer)] }

pub fn Deal.sore_of(self, waverer: Waverer) -> Subject { @sores[Int(waverer)] }

const possible_sores: List<Subject> = links.within_reach(2, barred: [])

const possible_pets: List<Subject> = links.within_reach(3, barred: []).filter(subject => {
  not possible_sores.has(subject) and not Listener.all.any(listener => listener.weakness == subject)
})

// This is as far as two moves go, and the Chair always allows two after a challenge.
const longest_way_to_pet = 4

pub fn deal(seed: Int) -> Deal {
  // A stream of its own keeps the deal from giving away the Chair's patience.
  var rng = random.stream(seed, 1)
  loop {
    pets = rng.sample(possible_pets, Waverer.all.size)
    sores = rng.sample(possible_sores, Waverer.all.size)
    reachable = links.within_reach(longest_way_to_pet, barred: sores)
    if pets.all(pet => reachable.has(pet)) { return Deal { pets, sores } }
  }
}
