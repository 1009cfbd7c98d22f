// What a potter can be told.
import ./logbook { Setting }

pub type Action = turn_up | hold | turn_down | shut_off | look_again | keep_shut | open

pub table Reason | action: Action | sentence: Str {
  needs_reading  | :look_again    | "Read the top and the bottom now."
  sudden_drop    | :look_again    | "That's a big drop. Read both levels once more before opening."
  coasting       | :keep_shut     | "Keep the kiln shut. It may still be getting hotter."
  still_hot      | :keep_shut     | "Keep the kiln shut. It's still too hot to open."
  cool           | :open          | "Both levels are cool enough. You may open the kiln."
}

// `setting` is where the dial should be.
pub data Advice { reason: Reason, setting: Setting = 0, next_reading_at: Moment }
