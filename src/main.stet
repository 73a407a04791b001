import ./queue { Queue }

fn main() {
  Console.print(
    "You are last of {Queue.new().waiting.with_commas()} cyclists, and the light is red."
  )
}
