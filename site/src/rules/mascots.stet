// Every mascot that can be on a ballot. They're in alphabetical order, which is what breaks a tie
// for the smallest corner.
pub table Mascot | title: Str {
  axolotls       | "Axolotls"
  bears          | "Bears"
  blobfish       | "Blobfish"
  crabs          | "Crabs"
  dragons        | "Dragons"
  geese          | "Geese"
  jellyfish      | "Jellyfish"
  moths          | "Moths"
  newts          | "Newts"
  pickles        | "Pickles"
  pigeons        | "Pigeons"
  potatoes       | "Potatoes"
  sharks         | "Sharks"
  sloths         | "Sloths"
  snails         | "Snails"
  socks          | "Socks"
  tigers         | "Tigers"
  toasters       | "Toasters"
  wolves         | "Wolves"
}

expect Mascot.all.map(mascot => mascot.title) == Mascot.all.map(mascot => mascot.title).sorted()
