# Magazine Listing Typing Guide

An HTTP service that leads volunteers through retyping faded program listings.
