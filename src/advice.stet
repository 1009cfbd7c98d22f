// What a potter can be told.
import ./logbook { Setting }

pub type Action = turn_up | hold | turn_down | shut_off | look_again | keep_shut | open

pub table Reason | action: Action | sentence: Str {
  too_slow       | :turn_up       | "Turn the dial up."
  too_fast       | :turn_down     | "Turn the dial down. The load can't take this much heat."
  near_peak      | :turn_down     | "Turn the dial down, to level out at the peak."
  for_hold       | :turn_down     | "Turn the dial down. The ware has to wait in a hold before it gets any hotter."
  has_cooled     | :turn_down     | "The kiln has cooled. Turn the dial down, and check its power or fuel."
  on_course      | :hold          | "Leave the dial as it is."
  settling       | :hold          | "Leave the dial as it is. The last change has yet to show in full."
  soaking        | :hold          | "Leave the dial as it is. The glaze is maturing."
  holding        | :hold          | "Leave the dial as it is. The ware is waiting in a hold."
  uneven         | :hold          | "The levels are too far apart to both be in the hold. Fetch the master."
  stalled        | :hold          | "The kiln isn't climbing, and can't safely be turned up. Fetch the master."
  losing_heat    | :hold          | "The kiln is cooling when it shouldn't. Check its power or fuel."
  mature         | :shut_off      | "Shut the kiln off. The heat that's in it will finish the glaze."
  overfiring     | :shut_off      | "Shut the kiln off, or the hotter level may overfire. Both levels may fall short."
  overfired      | :shut_off      | "Shut the kiln off now. The hotter level's glaze has had too much heat."
  too_hot        | :shut_off      | "Shut the kiln off now. It's too hot for the load."
  log_full       | :shut_off      | "Shut the kiln off, and fetch the master. The log can take no more readings."
  check_off      | :shut_off      | "The kiln may still be on. Check that it's really off, and cut its power or fuel."
  needs_reading  | :look_again    | "Read the top and the bottom now."
  sudden_drop    | :look_again    | "That's a big drop. Read both levels once more before opening."
  coasting       | :keep_shut     | "Keep the kiln shut. It may still be getting hotter."
  still_hot      | :keep_shut     | "Keep the kiln shut. It's still too hot to open."
  cool           | :open          | "Both levels are cool enough. You may open the kiln."
}

// `setting` is where the dial should be.
pub data Advice { reason: Reason, setting: Setting = 0, next_reading_at: Moment }
