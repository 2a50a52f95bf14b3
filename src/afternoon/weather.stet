// What happens at a wait: rain lands, and drops slide towards the sill.
part of afternoon

const landings_per_wait = 2
const heavy_size = 3  // A smaller drop clings to the glass until the rain stops.
const rows_per_wait = 2
const landing_rows = 5  // Rain lands high on the glass, which leaves room to slide.

const arrivals: List<Text> = [
  "lands with a tick",
  "arrives, out of breath",
  "blows in sideways",
  "taps on the glass, and stays",
  "lands, and looks about",
]

fn Afternoon.wait(edit self, edit page: Page) {
  claim @adds_nobody_to(old self)

  spots = @window.wet_spots()
  if @window.still_overhead().is_empty() {
    if spots.first() is some(highest) { @slide_down(highest, window.rows, edit page) }
    return
  }

  // The lowest goes first, so that no drop is carried along and then moved again.
  for spot in spots.reversed() {
    if @window.inside(spot).size >= heavy_size { @slide_down(spot, rows_per_wait, edit page) }
  }

  @rain(edit page)
}

fn Afternoon.rain(edit self, edit page: Page) {
  var news = List<Text>()
  for name in @window.still_overhead().first_items(landings_per_wait) {
    spot = @landing_spots[Int(name)]
    news.push(
      if @window.inside(spot).is_empty() {
        "{name.title()} {arrivals[Int(name) % arrivals.size]}."
      } else {
        "{name.title()} lands right on {@label(spot)}, and is taken in."
      }
    )
    @window.land(name, spot)
  }

  if @window.still_overhead().is_empty() {
    news.push("That was the last of the rain. Now, if you wait, the drops will let go one by one.")
  }

  page.narrate(news.join(" "))
}

// Slides a drop down by as many as `steps` rows. This is the only way to the sill.
fn Afternoon.slide_down(edit self, start: Spot, steps: Int, edit page: Page) {
  slider = @label(start)
  var spot = start, met = List<Text>()
  for _ in 0..steps {
    ahead = window.below(spot)
    if ahead is :glass(next) and not @window.inside(next).is_empty() { met.push(@label(next)) }
    arrived = @window.slide(spot)
    :glass(next) = ahead else {
      page.narrate("{slider} runs down the glass{gathering(met)}, and reaches the sill.")
      return page.quote(farewell.speech(arrived))
    }

    spot = next
  }

  page.narrate("{slider} slips a little lower{gathering(met)}.")
}

fn gathering(met: [Text]) -> Text {
  if met.is_empty() { "" } else { ", taking in {english.listed(met)}" }
}
