// Which Reminds Me, Chairman: talk a council meeting past midnight.
import ./links

fn main() {
  titles = links.neighbours(:bandstand).map(subject => subject.title)
  Console.print("The bandstand reminds you of {titles.join(", ")}.")
}
