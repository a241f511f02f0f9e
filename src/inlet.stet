// Inlet control: how deep the water must stand to push a flow through a pipe's entrance. These are
// the equations of the FHWA's Hydraulic Design of Highway Culverts (HDS-5), appendix A.
import json { Json }
import ./opening { Bore }
import ./units { Units }

// The coefficients have the names that they have in HDS-5's tables.
pub data Inlet {
  form: Form,
  k: Coefficient,
  m: Coefficient,
  c: Coefficient,
  y: Coefficient,
  entrance_loss: LossFactor,  // ke, which only outlet control uses.
  mitered: Bool = false,
}

type Form = Int where 1 <= it <= 2, "must be 1 or 2"
type Coefficient = F64 where 0.0 < it <= 5.0, "must be above 0 and at most 5"
type LossFactor = F64 where 0.0 <= it <= 5.0, "must be from 0 to 5"

pub Inlet is Json

// The flow intensities up to which an entrance is a weir, and from which it's an orifice.
const last_unsubmerged = 3.5
const first_submerged = 4.0

// The headwater's depth above the floor at the inlet.
pub fn Inlet.depth(self, bore: Bore, slope: F64, flow: F64, units: Units) -> F64 {
  height = bore.height()
  flow_per_intensity = bore.full_area() * height.sqrt() / units.inlet
  intensity = flow / flow_per_intensity

  weir_intensity = min(intensity, last_unsubmerged)
  weir_flow = weir_intensity * flow_per_intensity
  var as_weir = @k * weir_intensity.pow(@m)
  if @form == 1 {
    as_weir += critical_head(bore, weir_flow, units) / height + @slope_term(slope)
  }

  // Between the two, the depth rises in a straight line. Coefficients that disagree there could
  // make more flow seem to need less depth, so the weir's depth is a floor.
  as_orifice = @c * max(intensity, first_submerged).powi(2) + @y + @slope_term(slope)
  submergence =
    ((intensity - last_unsubmerged) / (first_submerged - last_unsubmerged)).clamp(0.0, 1.0)
  ratio = as_weir + submergence * max(as_orifice - as_weir, 0.0)

  // For a trickle in a steep pipe, the slope's term would put the water below the floor.
  max(ratio * height, bore.critical_depth(flow, units))
}

fn Inlet.slope_term(self, slope: F64) -> F64 {
  if @mitered { 0.7 * slope } else { -0.5 * slope }
}

fn critical_head(bore: Bore, flow: F64, units: Units) -> F64 {
  depth = bore.critical_depth(flow, units)
  depth + units.velocity_head(flow / bore.wetted(depth).area)
}
