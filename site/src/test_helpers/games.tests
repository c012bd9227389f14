// The games that the page tests play. Picks are numbered from 1, as they are on the page.
//
// Most tests play `deal_7`. Their answers were worked out by hand from this record of that game, in
// which a star marks a burial.
//
//   Pick  You           Rosa          Otis          Mei           Craze
//   1     robot         ball card*    ticket stub*  comic*        ball card
//   2     ticket stub*  ball card     robot*        ball card
//   3     soda          soda          soda*         comic
//   4     yo-yo         ball card     teddy*        ticket stub
//   5     yo-yo         ball card     comic         teddy
//   6     soda*         comic         plate*        lunch box*    comic
//   7     mixtape*      ticket stub   ball card*    comic
//   8     plate         lunch box     comic         yo-yo*
//   9     soda          lunch box     lunch box*    lunch box
//   10    yo-yo         yo-yo         lunch box     snapshot
//   11    mixtape*      skate         lunch box     mixtape       lunch box
//   12    plate         lunch box     mixtape       skate
//   13    snapshot      mixtape       snapshot*     mixtape
//   14    soda          ticket stub   snapshot      comic
//   15    robot         ticket stub   ball card     plate*
//   16    ticket stub*  robot         comic         skate         snapshot
//   17    plate         ticket stub   robot         skate
//   18    ball card     lunch box     comic         mixtape
//   19    teddy         mixtape       snapshot      ticket stub
//   20    ticket stub   soda          teddy         yo-yo
import ../rules/calendar { Seat }
import ../rules/deal { DealNumber }
import ../rules/diary { Diary }
import ../rules/game { Choice, Game }
import ../rules/seating { Seating }
import ../rules/things { Fate }

// A game in which every person takes the first thing in their pack.
pub data Plan { deal: DealNumber = 7, seating: Seating = :for_one, burials: Burials = :usual }

pub type Burials = usual | nothing | everything | only_on(Int)

// The picks on which the person in each seat buries, unless a test says otherwise.
table usual_burials(seat: Seat) -> List<Int> {
  :you  => [2, 6, 7, 11, 16]
  :rosa => []
  :otis => [1, 3, 8, 12, 19]
  :mei  => [4, 9, 14]
}

pub fn Burials.fate_of(self, seat: Seat, pick: Int) -> Fate {
  is_buried = match self {
    :usual => usual_burials(seat).has(pick)
    :nothing => false
    :everything => true
    :only_on(chosen) => pick == chosen
  }

  if is_buried { :buried } else { :enjoyed }
}

pub const deal_7 = Plan {}

// These can't be constants, since names are only checked as the program runs.
pub fn pair() -> Plan { friends(["Sam", none, "Otis", none]) }
pub fn four() -> Plan { friends(["Sam", "Rosa", "Otis", "Mei"]) }

pub const pair_totals: List<Text> = ["1,928", "2,393", "2,047", "2,888"]

// Deal 7 among friends. The computer has each seat that has no name.
pub fn friends(take names: List<Text?>) -> Plan { Plan { seating: :with_friends(names) } }

// Among four people, this ends in a four-way tie at 0.
pub fn Plan.burying_everything(self) -> Plan { Plan { ..self, deal: 8, burials: :everything } }

// The game once `picks` picks are finished, and `chosen` people have chosen on the next.
pub fn Plan.after(self, picks: Int, chosen: Int = 0) -> Diary {
  with_choices(
    Diary { deal: @deal, seating: @seating },
    picks * @seating.people().size + chosen,
    (game, seat) => Choice {
      kind: game.hand(seat)[0],
      fate: @burials.fate_of(seat, game.turns_played + 1),
    },
  )
}

// Adds `count` choices to a game, each made by `decide` for the person whose turn it is.
pub fn with_choices(take diary: Diary, count: Int, decide: fn(Game, Seat) -> Choice) -> Diary {
  for _ in 0..count {
    draft = diary.replay()
    diary.add(:pick(decide(draft.game, draft.chooser() else panic("the year is over"))))
  }

  diary
}
