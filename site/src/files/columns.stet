// Works out what each column of a file holds, from its name.

// The number is what a cell is multiplied by, to give milliseconds or micrograms.
pub type Meaning = elapsed(F64) | date | weight(F64) | rate | bolus | note | reset_flag | ignored

// A weight or a number of seconds has to name its unit, since a wrong guess would go unnoticed.
table meaning_of(name: Str) -> Meaning {
  "time_s" or "time_sec" or "elapsed_s" or "seconds" => :elapsed(1000.0)
  "time_ms" or "elapsed_ms"                => :elapsed(1.0)
  "time_min" or "elapsed_min" or "minutes" => :elapsed(60_000.0)
  "time_h" or "elapsed_h" or "hours"       => :elapsed(3_600_000.0)
  "time" or "timestamp" or "datetime"      => :date
  "weight_g" or "mass_g"                   => :weight(1_000_000.0)
  "weight_mg" or "mass_mg"                 => :weight(1000.0)
  "weight_ug" or "mass_ug"                 => :weight(1.0)
  "rate_u_h" or "rate_u_hr" or "rate_u_per_h" or "basal_u_h" => :rate
  "bolus_u"                                => :bolus
  "event" or "events" or "note" or "notes" => :note
  "comment" or "comments" or "remark" or "remarks" => :note
  "reset" or "tare"                        => :reset_flag
  else                                     => :ignored
}

pub fn meaning(heading: Str) -> Meaning {
  plain = heading.replace("µ", "u").replace("μ", "u").replace("\u{A0}", " ").lower_ascii()
  spaced = plain.bytes.map(byte => if byte is 'a'..='z' { byte } else { u8(' ') })
  found = meaning_of(spaced.utf8_lossy().words().list().join("_"))

  // A digit or an unknown letter may be part of the unit, as in U/24h.
  has_unit = found is :elapsed(_) | :weight(_) | :rate | :bolus
  if has_unit and plain.bytes.any(byte => byte.is_digit() or byte > 127) { :ignored } else { found }
}

expect meaning(" Weight (µg)") == :weight(1.0) and meaning("Rate [U/h]") == :rate
expect meaning("weight") == :ignored
expect meaning("Bolus (U)") == :bolus and meaning("Bolus (U/10)") == :ignored
expect meaning("Weight\u{A0}(mg)") == :weight(1000.0)
