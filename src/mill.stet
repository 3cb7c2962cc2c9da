// The whole mill, and the steps that a sawyer can take with it.
import ./area { Quarters }
import ./carriage { BladeHeight, Carriage, ClampHeight, Pass }
import ./edger { Piece }
import ./orders { OrderBook }

pub data Mill { carriage: Carriage = Carriage(), book: OrderBook = OrderBook() }

pub type Step = clamp(ClampHeight) | unclamp | turn(Quarters) | blade(BladeHeight) | saw | unload

pub type Outcome = adjusted | sawn(Pass) | unloaded(Piece)

pub fn Mill.obey(edit self, step: Step) -> Outcome {
  claim if fails { self == old self }

  match step {
    :clamp(height) => @carriage.close_clamps(height)
    :unclamp => @carriage.open_clamps()
    :turn(quarters) => @carriage.turn(quarters)
    :blade(height) => @carriage.set_blade(height)
    :saw => return :sawn(@carriage.saw())
    :unload => return :unloaded(@carriage.unload())
  }

  :adjusted
}
