// The canyon that the player is in, and their hunt there.
import ./canyon
import ./chain { reply }
import ./hunt { Hunt }
import ./sound/playback
import ./tune { Tune }

pub var here = canyon.numbered(1)
pub var current = Hunt(@here.secret)
pub live entries = @current.entries()

pub fn sing(call: Tune) {
  @current.sing(call)
  replay(call)
}

pub fn replay(call: Tune) { playback.perform(call, reply(@current.secret, call)) }
