# Notes

## Rules that must always hold
1. Every received sample is in exactly one interval, and the intervals come in order, without gaps.
2. A pause that is also in the studio feed is never called dead air.
3. A wrong program is reported only when another supplied feed matches clearly better.
4. The intervals depend on the audio alone, and not on how it was cut into chunks or which stream came first.
5. A fade is neither dead air nor a wrong program, and the delay is found again after a fade or a jump.
6. No audio or mistaken argument crashes the monitor, and a refused call changes nothing.
