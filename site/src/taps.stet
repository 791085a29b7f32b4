// Each tap on a score sheet waits on the device until the server has answered it, since a grower
// may be standing in a field with no signal.
import calls { SavedText }
import json { Json }
import typing
import widgets/toasts
import ../../share/scoring { Rating }
import ../../share/tap_order
import ../../src/fields { Plot }

// A rating of none is a clearing. The names are for a refusal, when the server may have lost them.
pub data Tap { plot: Plot, rating: Rating?, at: Moment, field_name: Text, variety_name: Text }

pub Tap is Json { is_saved = true }

// A saver keeps each account's unsent texts through reloads and sign-outs, and sends them when it
// can. Here a text is a plot's last tap, as JSON.
live saver = typing.saver("taps", send_delay: 0s, shows_notice: false)

// The saver would use this to find clashes, but the server settles those by the taps' times.
const no_saved_text = SavedText {}

fn key_of(plot: Plot) -> Text { "{plot.field_id}/{plot.variety_id}" }
fn why_refused(tap: Tap) -> Text? { @saver.refusal(key_of(tap.plot))?.message }

live kept =
  @saver.edited_fields().filter_map(key => json.try_decode<Tap>(@saver.get(key, no_saved_text)))

pub live waiting = @kept.filter(tap => why_refused(tap) is none)

// This is true if the device wouldn't store a tap that's waiting.
pub live needs_this_page = @saver.needs_this_tab

// `saved_at` is the time of the last tap that the server is known to have for this plot.
pub fn add(plot: Plot, rating: Rating?, saved_at: Moment?, field_name: Str, variety_name: Str) {
  waiting_at = @waiting.first_where(tap => tap.plot == plot)?.at
  at = tap_order.next_time(tap_order.next_time(Clock.now(), saved_at), waiting_at)
  tap = Tap { plot, rating, at, field_name, variety_name }
  @saver.set(key_of(plot), no_saved_text, json.encode(tap))
}

task send {
  await @saver.keep_saving((_, typed) => {
    tap = json.try_decode<Tap>(typed.text) else fail calls.invalid("This rating can't be read.")
    await Server.fields.rate(tap.plot, tap.rating, tap.at)
  })
}

// One message covers a field's varieties, since a closed season refuses them all.
pub view Refusals() {
  live causes = Set.of(@kept.filter_map(tap => (tap.plot.field_id, try why_refused(tap))))

  for cause in @causes key cause { <Refusal field_id={cause.0} why={cause.1}/> }
}

// The taps are kept until this is dismissed, in case nobody was looking.
view Refusal(field_id: Text, why: Text) {
  live refused = @kept.filter(tap => tap.plot.field_id == field_id and why_refused(tap) == why)

  task tell {
    restart on @refused

    field_name = @refused.last()?.field_name else return
    names = @refused.map(tap => tap.variety_name).join(", ")
    verb = if @refused.size == 1 { "wasn't" } else { "weren't" }
    text: Text = "{names} in {field_name} {verb} saved. {why}"
    _ = await toasts.show_with_button(text, "OK", kind: :error, duration: 0s)
    for tap in copy @refused { @saver.discard(key_of(tap.plot)) }
  }
}
