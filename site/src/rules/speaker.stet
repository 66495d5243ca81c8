// Everyone in the garden who has something to say.
import json { Json }

pub type Role = admirer | flower | rival

// Only the admirer's scent is golden. Flowers run from violet to red, and rivals from green to
// blue.
pub table Speaker | title: Str     | role: Role | hue: Int | about: Str {
  luna            | "Luna"         | :admirer   | 44       | "your admirer"
  lavender        | "Lavender"     | :flower    | 268      | "a flower with a business to run"
  foxglove        | "Foxglove"     | :flower    | 305      | "a flower with side effects"
  primrose        | "Primrose"     | :flower    | 255      | "a flower who does the weather"
  rose            | "Rose"         | :flower    | 352      | "a flower who has won prizes"
  honeysuckle     | "Honeysuckle"  | :flower    | 300      | "a flower who hears things"
  chive           | "Chive"        | :flower    | 275      | "a flower who cooks"
  jasmine         | "Jasmine"      | :flower    | 330      | "a flower at peace"
  wisteria        | "Wisteria"     | :flower    | 305      | "a flower in real estate"
  nightshade      | "Nightshade"   | :flower    | 348      | "a flower with a plan"
  gerald          | "Gerald"       | :rival     | 150      | "a rival, and his own admirer"
  barnaby         | "Barnaby"      | :rival     | 185      | "a rival with a law degree"
  tiger           | "Tiger"        | :rival     | 135      | "a rival who lifts"
  mortimer        | "Mortimer"     | :rival     | 212      | "a rival in mourning"
  hawk            | "Captain Hawk" | :rival     | 198      | "a rival, speaking from the cockpit"
}

pub Speaker is Json

// A meddler's words are the strays among the admirer's.
pub fn Speaker.is_meddler(self) -> Bool { @role != :admirer }
