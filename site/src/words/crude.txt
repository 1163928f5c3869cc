ASS BONK BUSTY COCK DAMN DAMNS DIKE DIKED DIKES ERECT FART FARTS GROPE HAREM HUMP HUMPS HUSSY LEWD
LUBE LUBES LUST LUSTY NUDER PANTY PIMP PIMPS POOF POOFS PRICK RANDY SEX SEXY SHAG SHAGS SLAG SLAGS
SMUT SPANK THONG TIT TITS WENCH
