// What the student has done on one day.
import json { Json }
import ./budget { turns_for_new_word }
import ./judge { Verdict }
import ./memory { Day }

pub type Turns = Int where 0 <= it <= turns_for_new_word

// A retry takes no turns, since the first try's allow for it.
pub data Answered is Json { card_id: Int, verdict: Verdict, turns: Turns }

pub data Diary is Json { day: Day = 0, answers: List<Answered> = [], extra_minutes: u16 = 0 }

pub fn Diary.turns_spent(self) -> Int { @answers.sum(answered => answered.turns) }

pub fn Diary.first_tries(self) -> List<Answered> { @answers.filter(answered => answered.turns > 0) }

// How many answers have been given since this card's latest one, if it has been asked.
pub fn Diary.answers_since(self, card_id: Int) -> Int? {
  @answers.size - 1 - (try @answers.find_last_where(answered => answered.card_id == card_id))
}
