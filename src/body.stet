// A member's measurements, as their file gives them.
import json { Json }

// These bounds are wider than any person needs. They catch a length in meters or a mass in grams.
pub type LengthCm = F64 where 5.0 <= it <= 100.0, "must be 5 to 100"
pub type MassKg = F64 where 0.1 <= it <= 200.0, "must be 0.1 to 200"
pub type Degrees = Int where -180 <= it <= 180

// How far each leg is from the midline, sideways.
pub type Spread = Int where 1 <= it <= 90, "must be 1 to 90"

// For a limb, the mass is that of one side.
pub data Segment { length_cm: LengthCm, mass_kg: MassKg }

pub data Segments {
  head: Segment,   // from the shoulder to the crown
  torso: Segment,  // from the shoulder to the hip
  upper_arm: Segment,
  forearm: Segment,  // from the elbow to the middle of the grip, with the hand's mass
  thigh: Segment,
  shin: Segment,  // from the knee to the ankle, with the foot's mass
}

// Every joint is at 0 in someone who stands upright with their arms down. Flexion is positive.
pub data JointRange { min_deg: Degrees, max_deg: Degrees }
  where min_deg <= max_deg, "min_deg is above max_deg"

pub data Ranges {
  shoulder: JointRange,
  hip: JointRange,
  knee: JointRange,
  max_spread_deg: Spread? = none,
}

pub data Body { segments: Segments, ranges: Ranges }

pub Body is Json

pub fn read(source: [u8]) -> Body { json.decode_strict<Body>(source) }

pub fn Segment.meters(self) -> F64 { @length_cm / 100.0 }

pub fn Segments.total_kg(self) -> F64 {
  one_side = @upper_arm.mass_kg + @forearm.mass_kg + @thigh.mass_kg + @shin.mass_kg
  @head.mass_kg + @torso.mass_kg + 2.0 * one_side
}

pub fn JointRange.has(self, angle: Degrees) -> Bool { @min_deg <= angle <= @max_deg }

// Returns the angle in this range that's closest to the wanted one.
pub fn JointRange.nearest(self, wanted: Degrees) -> Degrees { wanted.clamp(@min_deg, @max_deg) }
