import ../rules/colony { Colony }
import ../rules/examples { Example }
import ../rules/jobs { Job, Worker }

fn caption_of(count: Size, job: Job) -> Text {
  workers = List.filled(count, Worker { age: 0, job })
  caption(Sound.of(Colony { ..Example.content.colony(), workers }))
}

// Someone who relies on captions is told of a loud growl just when it counts as a warning.
test caption_of {
  21, :idling    => "clear growl"
  22, :idling    => "loud growl"
  9, :rearing    => "clear ticking"
  1, :rearing    => "faint ticking"
  1, :warming    => "faint shiver"
  1, :nursing    => "faint hum"
  1, :foraging   => "faint swoops"
  1, :dancing    => "faint rattle"
  1, :begging    => "faint whimpers"
  1, :fanning    => "faint rush of air"
  1, :searching  => "faint moan"
  71, :searching => "loud moan"
  1, :guarding   => "silence"
}
