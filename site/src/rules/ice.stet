// When ice breaks, and what can be learned about it.
import ./river { Thickness, thickest, thinnest }

// Each night that the sledge stands on a card adds this much strain to it.
pub const strain_per_stop = 2

// Ice that holds with this much to spare, or less, creaks.
pub const creak_margin = 2

// Planks spread the weight, which takes this much off the load on their card.
pub const plank_relief = 3

pub type Weight = Int where 0 <= it <= 100

// What a card is asked to bear: a load, on top of the strain that it has already taken.
pub data Burden { load: Weight, strain: Weight = 0 }

// The thinnest card that can bear it.
pub fn Burden.total(self) -> Int { @load + @strain }

pub fn Burden.stopped(self) -> Burden { Burden { ..self, strain: @strain + strain_per_stop } }

pub fn Burden.planked(self) -> Burden { Burden { ..self, load: @load - plank_relief } }

pub type Sound = quiet | creak | crack

// What a card of this thickness does under the burden. It cracks just when it breaks.
pub fn sound_under(thickness: Thickness, burden: Burden) -> Sound {
  claim (result == :crack) == (burden.load > thickness - burden.strain)
  claim (result == :creak) == (0 <= thickness - burden.strain - burden.load <= 2)

  match thickness - burden.total() {
    spare if spare < 0 => :crack
    spare if spare <= creak_margin => :creak
    else => :quiet
  }
}

// All that the village knows about a card is a range that its thickness lies in.
pub data Clue { least: Int = thinnest, most: Int = thickest }

pub fn Clue.exactly(thickness: Thickness) -> Clue { Clue { least: thickness, most: thickness } }

pub fn Clue.allows(self, thickness: Int) -> Bool { @least <= thickness <= @most }
pub fn Clue.is_blank(self) -> Bool { @least == thinnest and @most == thickest }
pub fn Clue.is_exact(self) -> Bool { @least == @most }

// What is known once the card has made this sound under this burden.
pub fn Clue.after(self, burden: Burden, sound: Sound) -> Clue {
  // It keeps every thickness that would have made that sound, and no other.
  claim every thickness: Thickness {
    result.allows(thickness) == (@allows(thickness) and sound_under(thickness, burden) == sound)
  }

  needed = burden.total()
  match sound {
    :quiet => Clue { least: max(@least, needed + creak_margin + 1), most: @most }
    :creak => Clue { least: max(@least, needed), most: min(@most, needed + creak_margin) }
    :crack => Clue { least: @least, most: min(@most, needed - 1) }
  }
}

pub type Verdict = holds | breaks | unsure

pub fn Clue.verdict(self, burden: Burden) -> Verdict {
  // Nobody is told that a card is safe when it could break, or the other way round.
  claim every thickness: Thickness {
    if @allows(thickness) and result != :unsure {
      (result == :breaks) == (sound_under(thickness, burden) == :crack)
    }
  }

  // It's unsure only if the thinnest card that it allows would break, and the thickest wouldn't.
  claim if result == :unsure { @least < burden.load + burden.strain <= @most }
  claim if @is_exact() { result != :unsure }

  if @least >= burden.total() { return :holds }
  if @most < burden.total() { :breaks } else { :unsure }
}
