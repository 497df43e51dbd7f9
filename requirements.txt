# files: legacy/chain_ownership.py
