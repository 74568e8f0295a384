// The player's settings, which are kept in the browser.
import json { Json }
import storage
import ./rules/offer { Lag, Offer }
import ./rules/snow { Snow }

pub type Percent = Int where 0 <= it <= 100

data Saved { volume: Percent = 90, lag: Lag = 0, snow: Snow = :packed }
Saved is Json

live saved = storage.slot("snow-over-the-fence", Saved {})

pub live volume = @saved.value.volume
pub live lag = @saved.value.lag

// The snow for the next new snowman.
pub live snow = @saved.value.snow

// Squaring makes the slider's steps sound about even.
pub live gain = (F64(@volume) / 100.0).powi(2)

pub fn set_volume(chosen: Percent) { @saved.change(it => it.volume = chosen) }
pub fn set_lag(chosen: Lag) { @saved.change(it => it.lag = chosen) }
pub fn set_snow(chosen: Snow) { @saved.change(it => it.snow = chosen) }

pub fn adopt(offered: Offer) {
  @saved.change(it => {
    it.lag = offered.lag
    it.snow = offered.snow
  })
}
