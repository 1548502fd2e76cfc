# The MS6 motion sensor
This is the datasheet of the invented chip that the package drives. Numbers are little-endian.

## What it measures
| | Counts | Range | Zero is off by up to | Scale is off by up to | Noise, at most |
|-|-|-|-|-|-|
| Acceleration | 4,096 to 1 g | ±8 g | 0.1 g | 5% | ±0.015 g |
| Rotation | 32 to 1°/s | ±1,024°/s | 3°/s | trimmed at the factory | ±0.4°/s |

A sample has an i16 for each axis: x points forward, y left and z up. At rest, the axis that points up reads +1 g. Rotation is positive counterclockwise, seen from the tip of its axis. A value that's out of range reads as -32,768 or 32,767.

## When it measures
The chip counts *ticks* of 625 µs, on an oscillator that may be 3% fast or slow. Each kind of sample has a rate code from 0 to 4, which gives it a period of `2 << code` ticks, or 800, 400, 200, 100 or 50 samples a second.

As tick `t` begins, for `t` from 1, the chip samples acceleration if `t % period == 1`, and rotation if `t % period == 0`. So the two never share a tick.

## Registers
| Address | Name | Access | Holds |
|-|-|-|-|
| 0x00 | IDENTITY | read 1 byte | 0x6d |
| 0x01 | CONTROL | write 1 byte | Bits 0-2: acceleration's rate code. Bits 4-6: rotation's. Bit 7: run |
| 0x02 | QUEUE | read a burst | See below |

Writing CONTROL empties the queue and begins tick 0. When power comes on or dips, CONTROL becomes 0, and the chip stops.

## The queue
Samples wait in a queue of 512 records. When it's full, a new record pushes out the oldest.

A read of `12 + 8 * n` bytes from QUEUE is a *burst*. As it begins, the chip takes up to `n` records off the queue, and they're gone even if the transfer then fails. `n` may be 0.

| Bytes | Holds |
|-|-|
| 5 | The current tick |
| 1 | CONTROL |
| 2 | Bits 0-9: how many records were queued, including this burst's. Bit 15: some were pushed out since one was last read |
| 8 × n | The records, oldest first, and then zeros if there were too few |
| 4 | The CRC-32, as in zip, of the bytes above |

A record is a u16, and then x, y and z. The u16's top two bits are a tag, which is 1 for acceleration and 2 for rotation. The rest are the low 14 bits of the sample's tick. No queued record is more than 8,192 ticks old, so those are enough.
