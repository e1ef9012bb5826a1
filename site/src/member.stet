// One monkey in the clearing, as a button that calls it forward.
import ./art/marks { Hair, Halo }
import ./art/monkey { Figure, Mood }
import ./names { name }
import ./narration
import ./play
import ./rules/bands { Band }
import ./rules/evidence { Evidence }
import ./rules/troop { Kind, Monkey }
import ./seating { Point, Shape }

// A monkey's part in a hearing. It has no verdict while it waits for the player to choose one.
data Part { is_first: Bool, about: Monkey, verdict: Kind? }

fn part_of(monkey: Monkey) -> Part? {
  pair = try (play.on_stage?.pair else play.summoned)
  if not pair.has(monkey) { return none }
  reply = play.on_stage?.reply
  if monkey == pair.first {
    Part { is_first: true, about: pair.second, verdict: reply?.first_says }
  } else {
    Part { is_first: false, about: pair.first, verdict: reply?.second_says }
  }
}

table mood_for(verdict: Kind?) -> Mood {
  none          => :calm
  some(:real)   => :friendly
  some(:double) => :angry
}

// There's one for each band that a troop can found. None is the color of fur, and those whose hues
// are neighbors differ in lightness too.
table Scarf | hue: Int | lightness: F64 {
  blue      | 256      | 0.57
  red       | 22       | 0.57
  green     | 130      | 0.55
  plum      | 340      | 0.42
  teal      | 214      | 0.42
  violet    | 298      | 0.3
  pine      | 172      | 0.3
}

fn scarf_of(evidence: Evidence, band: Band) -> Scarf? {
  Scarf.all[try bands.seniority(evidence, band)]
}

pub view Member(monkey: Monkey, seat: Point, shape: Shape) {
  live part = part_of(monkey)
  live place = if @part is some(part) { shape.stage(part.is_first) } else { seat }
  live width = if @part is none {
    shape.monkey_width(play.puzzle.size())
  } else {
    seating.speaker_width
  }

  live mark = play.game.mark(monkey)
  live band = bands.band_of(play.game.evidence, monkey)
  live scarf = scarf_of(play.game.evidence, @band)

  // While the King shows why a witness won't do, his doubles drop their disguises.
  live is_suspect = narration.is_suspect(play.news, monkey)
  live mood = match @part {
    some(part) => mood_for(part.verdict)
    none if @is_suspect => :sly
    none => if play.is_solved { :friendly } else { :calm }
  }

  <button
    class="member plain {@mark.name}"
    class.suspect={@is_suspect and @part is none}
    class.witness={play.game.witness == monkey}
    class.speaking={@part is not none}
    class.advised={play.news is :advised(advice) and advice.is_about(monkey) and @part is none}
    class.banded={@band.size() > 1}
    class.second={@part?.is_first == false}
    aria-label={name(monkey)}
    aria-description={standing(monkey, @band)}
    aria-disabled={not play.is_callable(monkey)}
    aria-pressed={play.called == monkey}
    style.left="{100.0 * @place.x / shape.width}%"
    style.top="{100.0 * @place.y / shape.height}%"
    style.width="{100.0 * @width / shape.width}%"
    style.--beat="{-F64(monkey * 37 % 60) / 10.0}s"
    style.--hue={@scarf?.hue}
    style.--lightness={@scarf?.lightness}
    on.click={play.press(:click(monkey))}
  >
    <Portrait monkey={monkey} mood={@mood}/>
    <span class="name">{name(monkey)}</span>
    if @band.size() > 1 and @mark == :unknown {
      <span class="band" title="In a band of {@band.size()}">"{@band.size()}"</span>
    }
    if @part is some(part) and part.verdict is some(verdict) {
      <span class="speech says-{verdict.name}">{narration.speech(part.about, verdict)}</span>
    }
  </button>
}

view Portrait(monkey: Monkey, mood: Mood) {
  live mark = play.game.mark(monkey)

  <svg viewBox="-60 -60 120 120" aria-hidden="true">
    <ellipse class="shadow" cy="55" rx="36" ry="7"/>
    if @mark == :exposed {
      <Hair/>
    } else {
      <g class="body">
        if @mark == :trustworthy { <Halo has_rays={play.game.witness == monkey}/> }
        <Figure mood={mood}/>
      </g>
    }
  </svg>
}

// What the drawing shows, for someone who can't see it.
fn standing(monkey: Monkey, band: Band) -> Text {
  match play.game.mark(monkey) {
    :trustworthy if play.game.witness != monkey => "trustworthy"
    :trustworthy => if play.role == :judge { "your witness" } else { "the Old Gibbon’s witness" }
    :exposed => "a double"
    :unknown => if band.size() > 1 { "in doubt, in a band of {band.size()}" } else { "in doubt" }
  }
}
