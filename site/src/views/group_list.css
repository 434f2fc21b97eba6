.strand { align-self: stretch; width: 3px; border-radius: 2px; }
