// What the viewer would lose with the rock. It follows each order as it's given, since the viewer
// may choose another rock before the next frame.
import ./controls { Order }
import ./plot { Letter }
import ./stroke { Stroke }
import ./study { marks_out_plot }

// `is_painted` says whether a brush has been used since the rock last started. A drag with the Plot
// tool gets no letter until it's carried out, so until then it's in `waiting_drags`.
pub type Work {
  is_painted: Bool = false,
  plots: List<Letter> = [],
  waiting_drags: List<Stroke> = [],
}

pub fn Work.new() -> Work { Work {} }

pub fn Work.follow(edit self, order: Order) {
  match order {
    :paint(_, _) => @is_painted = true
    :start_over(_) => @is_painted = false
    :lay_plot(drag) => @waiting_drags.push(drag)
    :remove_plot(letter) => @plots.retain(other => other != letter)
    :change_rock(_) => self = Work {}
    :add_snail(_) | :rain | :set_upper_hand(_) | :play_one_round | :count_from_now => {}
  }
}

// Every order has been carried out, and has left these plots.
pub fn Work.settle(edit self, plots: [Letter]) { (@plots, @waiting_drags) = (plots, []) }

pub fn Work.is_empty(self) -> Bool {
  not @is_painted and @plots.is_empty() and not @waiting_drags.any(marks_out_plot)
}
