// How many make the green, and why.
import ./mishaps { Mishap }
import ./people { Person }
import ./queue { Count }

pub const usual_flow = 600

// What one person has privately spotted up ahead.
pub data Secret { holder: Person, mishap: Mishap }

// One for each person who is still waiting.
pub type Secrets = List<Secret> where it.size <= 4

pub type Report {
  pub readonly secrets: Secrets,
  // How many more would have got through, if the queue hadn't run out.
  pub readonly spare_room: Int,
  pub readonly through: Count,
}
  // Every cyclist gained or lost is accounted for.
  claim @through == usual_flow + @secrets.sum(secret => secret.mishap.effect) - @spare_room

pub fn Report.new(take secrets: Secrets, waiting: Count) -> Report {
  claim result.secrets == old secrets
  claim result.through <= waiting
  claim result.spare_room == 0 or (result.spare_room > 0 and result.through == waiting)

  // However bad the news is, the queue moves.
  claim result.through >= min(waiting, 120)

  room = usual_flow + secrets.sum(secret => secret.mishap.effect)
  through = min(room, waiting)
  Report { secrets, spare_room: room - through, through }
}
