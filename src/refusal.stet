// The reasons to stop a job. Scripts match on the code, and people read the message.

pub type Code =
  | bad_command
  | bad_value
  | out_of_order
  | unsupported
  | conflict
  | bad_text
  | no_pages
  | too_large
  | too_wide
  | timeout
  | busy
  | shutting_down

pub data Refusal { code: Code, message: Text }

pub fn Refusal.new(code: Code, take message: Text) -> Refusal { Refusal { code, message } }
