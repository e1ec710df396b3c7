import icons
import ../rules/lessons { Lesson }

pub table icon_of(lesson: Lesson) -> icons.Drawing {
  :own_name      => icons.bird
  :your_name     => icons.heart
  :cat           => icons.cat
  :moon          => icons.moon
  :hop           => icons.chevrons_up
  :flap          => icons.feather
  :glide         => icons.wind
  :peekaboo      => icons.eye
  :fetch         => icons.volleyball
  :hide_and_seek => icons.search
  :tag           => icons.paw_print
  :moon_race     => icons.moon_star
  :loop_the_loop => icons.infinity
  :whistle       => icons.music_2
  :lullaby       => icons.music
  :twirl         => icons.tornado
  :waltz         => icons.footprints
  :spark         => icons.zap
  :smoke_ring    => icons.circle_dashed
  :juggle        => icons.orbit
  :fire_wheel    => icons.flame
  :comet         => icons.sparkles
  :sunrise       => icons.sunrise
}
