// Draws the running numbers: the clock, each gate's tally, and how the drive stands.
import markup
import ./lettering
import ./ranch { Ranch }
import ./recording { Recording, Tally, frames_per_second }
import ./timeline { Timeline }
import ./view { View, margin }

const card_gap = 14
const card_height = 56

// The first two hold how many animals are in the pen.
type Status = under_way(Int) | out_of_time(Int) | finished

fn status_at(drive: Recording, t: Size) -> Status {
  require t < drive.frames.size

  // The clip says that the drive is finished only while it shows every animal in the pen.
  claim (result is :finished) == every animal in drive.frames[t].cattle {
    drive.pen.left < animal.x < drive.pen.right and drive.pen.top < animal.y < drive.pen.bottom
  }

  penned = drive.penned_count(drive.frames[t])
  if penned == drive.frames[t].cattle.size { return :finished }
  if t == drive.frames.size - 1 { :out_of_time(penned) } else { :under_way(penned) }
}

fn time_at(frame: Int) -> Text {
  seconds = frame / frames_per_second
  "{seconds / 60}:{(seconds % 60).zero_pad(2)}"
}

// The drive's time, which ends at `right` pixels across the page.
pub fn clock(right: Int, timeline: Timeline) -> Html {
  times = List.filled_by(timeline.frame_count, time_at)
  face = timeline.switching("clock", times, time => "<text>{time}</text>")
  "<g transform='translate({right} 50)' text-anchor='end' font-size='26' font-weight='bold'>{face}</g>"
}

pub fn banner(drive: Recording, view: View, timeline: Timeline) -> Html {
  head = drive.now().cattle.size
  time = time_at(drive.frames.size - 1)
  pills = timeline.switching(
    "status",
    List.filled_by(drive.frames.size, t => status_at(drive, t)),
    status => {
      match status {
        :under_way(penned) => pill("{penned} of {head} in the pen", "#6d6253")
        :out_of_time(penned) =>
          pill("Out of time at {time} · {penned} of {head} in the pen", "#a8322a")
        :finished => pill("Drive finished in {time} · {head} of {head} in the pen", "#2f7434")
      }
    },
  )

  "<g transform='translate({view.width - margin - 190} 22)'>{pills}</g>"
}

fn pill(text: Str, color: Str) -> Html {
  """
    <rect x='-190' width='380' height='38' rx='19' fill='{color}'/>
    <text y='25' text-anchor='middle' font-size='16' font-weight='bold' fill='#fff'>{text}</text>
    """
}

fn cards_per_row(view: View) -> Int { view.width / 400 }

pub fn cards_height(ranch: Ranch, view: View) -> Int {
  ranch.gates.size.ceil_div(cards_per_row(view)) * (card_height + card_gap)
}

// Each gate's tally with the crossings that make it up. They start `below` pixels down the page.
pub fn cards(ranch: Ranch, drive: Recording, below: Int, view: View, timeline: Timeline) -> Html {
  columns = cards_per_row(view)
  card_width = (view.width - 2 * margin + card_gap) / columns - card_gap
  var drawn = List<Html>()
  for i, gate in ranch.gates {
    tallies = drive.frames.map(frame => frame.tallies[i])
    left = margin + i % columns * (card_width + card_gap)
    top = below + card_gap + i / columns * (card_height + card_gap)
    drawn.push("""
      <g transform='translate({left} {top})'>
      <rect width='{card_width}' height='{card_height}' rx='8' fill='#fffdf7' stroke='#dcd0b8'/>
      <text x='16' y='24' font-size='{lettering.font_size(gate.name, card_width - 100, 15)}' font-weight='bold'>{gate.name}</text>
      {timeline.switching("tally", tallies, tally => tally_text(tally, card_width))}</g>

      """)
  }

  "{drawn}"
}

fn tally_text(tally: Tally, card_width: Int) -> Html {
  """
    <text x='16' y='43' font-size='13' fill='#6d6253'>{tally.forward} forward − {tally.backward} back</text>
    <text x='{card_width - 16}' y='39' text-anchor='end' font-size='30' font-weight='bold'>{tally.net()}</text>
    """
}
