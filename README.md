# banded
Square tables whose entries cluster near the diagonal, stored by band, by separate diagonals or by row profile, whichever takes the fewest slots.
