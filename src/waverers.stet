// The undecided councillors of a rematch, and the subjects that win and lose them.
import random
import ./links
import ./listeners { Listener }
import ./subjects { Subject }

pub table Waverer | label: Str  | title: Str {
  wimbush         | "WIMBUSH"   | "Cllr Wimbush"
  prewitt         | "PREWITT"   | "Cllr Prewitt"
  lady_orme       | "LADY ORME" | "Cllr Lady Orme"
  sprigg          | "SPRIGG"    | "Cllr Sprigg"
}

// Both lists are in the order of the waverers.
pub data Deal { pets: List<Subject>, sores: List<Subject> } where pets.size == 4 and sores.size == 4

pub fn Deal.pet_of(self, waverer: Waverer) -> Subject { @pets[Int(waverer)] }

pub fn Deal.sore_of(self, waverer: Waverer) -> Subject { @sores[Int(waverer)] }

const possible_sores: List<Subject> = links.within_reach(2, avoided: [])

const possible_pets: List<Subject> = links.within_reach(3, avoided: []).filter(subject => {
  not possible_sores.has(subject) and not Listener.all.any(listener => listener.weakness == subject)
})

// This is as far as two moves go, and the Chair always allows two after a challenge.
const longest_way_to_pet = 4

pub fn deal(seed: Int) -> Deal {
  // A stream of its own keeps the deal from giving away the Chair's patience.
  var rng = random.stream(seed, 1)
  loop {
    pets = rng.sample(possible_pets, Waverer.all.size)
    sores = rng.sample(possible_sores, Waverer.all.size)
    reachable = links.within_reach(longest_way_to_pet, avoided: sores)
    if pets.all(pet => reachable.has(pet)) { return Deal { pets, sores } }
  }
}
