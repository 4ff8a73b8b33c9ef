// The table that the forecaster publishes each morning.
import ./chances { Chances }
import ./coast { Beach, beach_count }

pub data Forecast { rows: [Chances; beach_count] }

pub fn Forecast.even() -> Forecast { Forecast { rows: [Chances.even(); beach_count] } }

pub fn Forecast.at(self, beach: Beach) -> edit Chances { @rows[Int(beach)] }
