// Which ground a flow runs on.
import ./outline { Outline }
import ./section_flow { SectionFlow }
import ./units { Units }

// A flood runs in the ditches beyond the banks, but fish are judged by the channel.
pub type Season = flood | low

pub fn Season.water_on(self, outline: Outline, flow: F64, units: Units) -> SectionFlow {
  SectionFlow(if self is :low { outline.without_ditches() } else { outline }, flow, units)
}
