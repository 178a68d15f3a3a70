usage: skymap [options]
Simulates a radio telescope array that keeps one bit of each sample, and maps the sky with it.
  --antennas N                   how many antennas the array has (at least 2) (12 by default)
  --samples N                    samples for each antenna, over all of the snapshots (at least 0) (4000000 by default)
  --snapshots N                  how many times to listen, in 12 hours of the Earth's turning (at least 1) (64 by default)
  --lags N                       how many lags to count for each pair (at least 16) (48 by default)
  --noise N                      each receiver's noise, where the brightest invented source is 1 (20 by default)
  --sources N                    how many sources to invent, in place of 5 (at least 0)
  --plant EAST,NORTH,BRIGHTNESS  plant your own source, at offsets from -30 to 30 arcminutes (can be repeated)
  --seed N                       chooses the sky and the noise (1 by default)
  --progress N                   show the map's noise and found sources after every N snapshots (at least 1)
  --clean                        clean the sidelobes away, to show the faint sources
  --clean-limit N                with --clean, the most detections to make, in place of 50 (at least 1)
  --threads N                    use at most this many threads (at least 1)
  --out PATH                     save the map as a PNG picture
  --data FOLDER                  save each snapshot's signs and counts in this folder
  -h, --help
