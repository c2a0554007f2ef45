// Answers that missing entries can leave open. A yes or a no holds whatever those turn out to say.
import ./rules { Certainty }

pub type Answer = no | maybe | yes

pub fn Answer.between(surely: Bool, possibly: Bool) -> Answer {
  if surely { :yes } else if possibly { :maybe } else { :no }
}

pub spec fn Answer.holds(self, how: Certainty) -> Bool {
  self == :yes or self == :maybe and how == :possibly
}

pub table opposite(answer: Answer) -> Answer {
  :no    => :yes
  :maybe => :maybe
  :yes   => :no
}

pub table both(first: Answer, second: Answer) -> Answer {
  :no  | _    => :no
  _    | :no  => :no
  :yes | :yes => :yes
  _    | _    => :maybe
}
