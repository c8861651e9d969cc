# Campaign Saves Without Peeking

A companion for campaign board games, which saves each secret before it shows it.
campaigns/lighthouse.txt is a sample of a publisher's file.
