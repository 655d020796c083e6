// Who the students are. A name goes with a position on the roll, whatever the puzzle.
import ./rules/roll { Student }

const names: List<Text> = [
  "Amara", "Ben", "Carmen", "Dev", "Elif", "Felix", "Grace", "Hiro", "Imani", "Jonah", "Kavya",
  "Leo", "Maya", "Noor", "Oscar", "Priya", "Quinn", "Rosa", "Sam", "Tariq", "Uma", "Vic", "Wen",
  "Ximena", "Yusuf", "Ada", "Zoe", "Bao", "Cleo", "Diego", "Esme", "Finn", "Gita", "Hana", "Ivan",
  "Jade", "Kofi", "Lena", "Mateo", "Nia", "Omar", "Pia", "Remy", "Sana", "Theo", "Val", "Wyatt",
  "Yara",
]

pub fn name_of(position: Int) -> Text { names[position] }

pub fn introduce(position: Int, student: Student) -> Text {
  wishes = "{name_of(position)} wants {student.ranking.map(mascot => mascot.title).join(", then ")}"
  if student.friend is some(friend) {
    "{wishes}, but sticks with {name_of(friend)}."
  } else {
    "{wishes}."
  }
}
