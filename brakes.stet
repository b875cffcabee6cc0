// Judges a truck and trailer's roller brake readings. This is what other projects import.

pub module

import ./src/brakes as checks
import ./src/findings
import ./src/forecast
import ./src/limits
import ./src/plan as planning
import ./src/sheet
import ./src/strength
import ./src/units
import ./src/verdict

// Returns the verdict, each system's strength, and the wheels that need attention, worst first.
pub fn judge(readings: Sheet, supplied: Limits) -> Report { checks.judge(readings, supplied) }

// Returns what each axle should weigh for a retest. It has no vehicles if nothing is to be
// retested.
pub fn plan(readings: Sheet, supplied: Limits) -> Plan { planning.for_retest(readings, supplied) }

// What the mechanic enters.
pub type Sheet = sheet.Sheet
pub type Vehicle = sheet.Vehicle
pub type Axle = sheet.Axle
pub type Wheel = sheet.Wheel
pub type Run = sheet.Run
pub type Reading = sheet.Reading
pub type System = sheet.System

// What it's judged against.
pub type Limits = limits.Limits
pub type SystemLimits = limits.SystemLimits
pub type LockupRule = limits.LockupRule
pub type Floor = limits.Floor
pub type Ceiling = limits.Ceiling

// The answer.
pub type Report = checks.Report
pub type Verdict = verdict.Verdict
pub type Strength = strength.Strength
pub type Contribution = strength.Contribution
pub type Ending = strength.Ending
pub type Attention = findings.Attention
pub type Finding = findings.Finding
pub type Issue = findings.Issue
pub type Shortfall = findings.Shortfall
pub type Limited = findings.Limited
pub type Imbalance = findings.Imbalance
pub type OfSystem = findings.OfSystem
pub type Drag = findings.Drag
pub type WheelId = sheet.WheelId
pub type Role = sheet.Role
pub type Side = sheet.Side

// The load plan.
pub type Plan = planning.Plan
pub type VehiclePlan = planning.VehiclePlan
pub type AxlePlan = planning.AxlePlan
pub type Forecast = forecast.Forecast
pub type Outcome = forecast.Outcome

// Quantities.
pub type Newtons = units.Newtons
pub type Kilograms = units.Kilograms
pub type Bar = units.Bar
pub type Hundredths = units.Hundredths
pub type Percent = units.Percent
pub type Tenths = units.Tenths
