// Draws the demo's modeled string, which has a pick's noise and dozens of harmonics.
#pragma once

#include "dice.hpp"
#include "string_model.hpp"
#include "units.hpp"

// Its pickup is anywhere from the bridge to the neck.
inline guitar::StringModel draw_model(Dice& dice) {
  guitar::StringModel string(rate, dice.from(0, 9999));
  string.pickup_position = dice.between(0.05, 0.25);
  return string;
}

// And so is its pick.
inline guitar::StringModel draw_model_and_pick(Dice& dice) {
  guitar::StringModel string = draw_model(dice);
  string.pick_position = dice.between(0.08, 0.3);
  return string;
}
