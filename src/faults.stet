// What the trace can make go wrong. Every fault ends, so recovery can too.
import ./names { ServerId }
import ./protocol { Time }

pub type Percent = Int where 0 <= it <= 100

pub type Trouble =
  | crash(ServerId)     // the server stops, and keeps only its disk
  | isolate(ServerId)   // the server is cut off from its peers, but not from clients
  | drop(Percent)       // this share of packets is lost
  | duplicate(Percent)  // this share of packets arrives twice
  | delay(Time)         // each packet takes up to this much longer

pub data Fault { at: Time, length: Time, trouble: Trouble }
