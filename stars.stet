// Awards a hotel its star band, and proposes the cheapest route to the next star. This is all that
// callers see. The rules, with their claims, are in src/.

pub module

import time
import ./src/area
import ./src/assessment
import ./src/evidence
import ./src/hotel as hotels
import ./src/plan
import ./src/report
import ./src/review as reviews
import ./src/scheme as schemes
import ./src/season
import ./src/share
import ./src/upgrade

// A hotel's band, its route to the next star, and the estimates that are of no use. With no budget,
// any plan is affordable.
pub fn review(scheme: Scheme, hotel: Hotel, day: time.Date, budget: Cost? = none) -> Review {
  claim result == reviews.review(scheme, hotel, day, budget)

  reviews.review(scheme, hotel, day, budget)
}

// Just the band and the reasons for it, which takes no search for a plan.
pub fn assess(scheme: Scheme, hotel: Hotel, day: time.Date) -> Assessment {
  claim result == assessment.assess(scheme, hotel, day)

  assessment.assess(scheme, hotel, day)
}

// Just the route to the next star.
pub fn propose(scheme: Scheme, hotel: Hotel, day: time.Date, budget: Cost? = none) -> Proposal {
  claim result == plan.propose(scheme, hotel, day, budget)

  plan.propose(scheme, hotel, day, budget)
}

// The report that listing staff read.
pub fn review_text(result: Review) -> Text { report.review_text(result) }

// A scheme, from `Scheme.from_json` or `Scheme.new`.
pub type Scheme = schemes.Scheme
pub type Criteria = schemes.Criteria
pub type Facility = schemes.Facility
pub type Scope = schemes.Scope
pub type Group = schemes.Group
pub type Award = schemes.Award
pub type Band = schemes.Band
pub type Standard = schemes.Standard
pub type SchemeProblem = schemes.Problem

// A hotel, from `Hotel.from_json` or `Hotel.new`.
pub type Hotel = hotels.Hotel
pub type Inventory = hotels.Inventory
pub type RoomType = hotels.RoomType
pub type Entry = hotels.Entry
pub type Evidence = evidence.Evidence
pub type EvidenceKind = evidence.Kind
pub type Estimate = upgrade.Estimate
pub type Install = upgrade.Install
pub type Extend = upgrade.Extend
pub type Verify = upgrade.Verify
pub type Work = upgrade.Work
pub type HotelProblem = hotels.Problem
pub type ListedTooOften = area.ListedTooOften
pub type NoSuchRoomType = hotels.NoSuchRoomType

// What a review holds.
pub type Review = reviews.Review
pub type Assessment = assessment.Assessment
pub type Score = assessment.Score
pub type Coverage = assessment.Coverage
pub type NotCounted = assessment.NotCounted
pub type Flaw = area.Flaw
pub type Shortfall = assessment.Shortfall
pub type Gap = assessment.Gap
pub type Proposal = plan.Proposal
pub type Plan = plan.Plan
pub type Step = upgrade.Step
pub type Unusable = reviews.Unusable
pub type UnusableReason = reviews.Reason

// The values that those are made of.
pub type Name = schemes.Name
pub type Rooms = area.Rooms
pub type Season = season.Season
pub type MonthCount = season.MonthCount
pub type Share = share.Share
pub type Percent = share.Percent
pub type Threshold = share.Threshold
pub type Money = upgrade.Money
pub type Cost = upgrade.Cost
