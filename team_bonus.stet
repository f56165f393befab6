// The library, as other projects and the command see it. README.md gives the rules.
pub module

import ./src/bonus
import ./src/clock
import ./src/earnings
import ./src/pay
import ./src/problems
import ./src/records
import ./src/report
import ./src/scheme
import ./src/shares
import ./src/stoppages
import ./src/teams

// Turns a week's records into its bonus statement.
pub fn calculate(plant: Plant, week: Week) -> Statement fails Problem | TooLarge {
  claim same as bonus.calculate
  claim never panics
  claim terminates

  bonus.statement_of(plant, week)
}

// Writes a statement as plain text, with each step that a supervisor has to explain.
pub fn explain(statement: Statement) -> Text {
  claim never panics

  report.explain(statement)
}

// The plant's records.
pub type Plant = records.Plant
pub type Team = records.Team
pub type Station = records.Station
pub type Scheme = scheme.Scheme
pub type Curve = scheme.Curve
pub type CurvePoint = scheme.CurvePoint
pub type QualityTiers = scheme.QualityTiers
pub type QualityTier = scheme.QualityTier

// The week's records.
pub type Week = records.Week
pub type Stint = records.Stint
pub type Stoppage = records.Stoppage
pub type StoppedTeams = records.StoppedTeams
pub type Defect = records.Defect
pub type ShiftReport = records.ShiftReport
pub type ClockTime = clock.ClockTime

// The statement.
pub type Statement = bonus.Statement
pub type TeamBonus = bonus.TeamBonus
pub type Assessment = teams.Assessment
pub type ModelWork = earnings.ModelWork
pub type StoppageMinutes = stoppages.StoppageMinutes
pub type StoppageSummary = stoppages.StoppageSummary
pub type Tally = pay.Tally
pub type Pay = pay.Pay
pub type Efficiency = pay.Efficiency
pub type Share = shares.Share
pub type ShiftBonus = bonus.ShiftBonus
pub type WorkerPay = bonus.WorkerPay
pub type TeamPart = bonus.TeamPart

// Why a week is refused.
pub type Problem = problems.Problem
pub type Entry = problems.Entry
pub type TooLarge = pay.TooLarge

// The kinds of figure.
pub type Count = records.Count
pub type GraceMinutes = records.GraceMinutes
pub type StandardMinutes = pay.StandardMinutes
pub type EarnedMinutes = pay.EarnedMinutes
pub type Pesos = scheme.Pesos
pub type HourlyRate = scheme.HourlyRate
pub type Percent = scheme.Percent
pub type Threshold = scheme.Threshold
pub type Factor = scheme.Factor
pub type Multiplier = scheme.Multiplier
