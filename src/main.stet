// Plays every pairing of cicada broods, prints the standings and films the closest match.
import ./field

fn main() {
  Console.print("The birds have room for {field.Field(20).appetite}.")
}
