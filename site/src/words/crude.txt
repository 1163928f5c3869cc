ASS COCK DAMN DAMNS FART FARTS HUSSY PIMP PIMPS PRICK RANDY SEX SEXY SHAG SHAGS SLAG SLAGS SMUT TIT
TITS WENCH
