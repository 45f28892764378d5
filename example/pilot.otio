{
  "OTIO_SCHEMA": "Timeline.1",
  "name": "Pilot",
  "global_start_time": { "OTIO_SCHEMA": "RationalTime.1", "rate": 24.0, "value": 86400.0 },
  "tracks": {
    "OTIO_SCHEMA": "Stack.1",
    "children": [
      {
        "OTIO_SCHEMA": "Track.1",
        "name": "V1",
        "kind": "Video",
        "children": [
          {
            "OTIO_SCHEMA": "Clip.2",
            "name": "Kitchen wide",
            "source_range": {
              "OTIO_SCHEMA": "TimeRange.1",
              "start_time": { "OTIO_SCHEMA": "RationalTime.1", "rate": 24.0, "value": 864004.0 },
              "duration": { "OTIO_SCHEMA": "RationalTime.1", "rate": 24.0, "value": 48.0 }
            },
            "active_media_reference_key": "DEFAULT_MEDIA",
            "media_references": {
              "DEFAULT_MEDIA": {
                "OTIO_SCHEMA": "ExternalReference.1",
                "target_url": "file:///camera/A001C001.mxf",
                "available_range": {
                  "OTIO_SCHEMA": "TimeRange.1",
                  "start_time": { "OTIO_SCHEMA": "RationalTime.1", "rate": 24.0, "value": 864000.0 },
                  "duration": { "OTIO_SCHEMA": "RationalTime.1", "rate": 24.0, "value": 720.0 }
                }
              }
            }
          },
          {
            "OTIO_SCHEMA": "Clip.2",
            "name": "Kitchen wide",
            "source_range": {
              "OTIO_SCHEMA": "TimeRange.1",
              "start_time": { "OTIO_SCHEMA": "RationalTime.1", "rate": 24.0, "value": 864052.0 },
              "duration": { "OTIO_SCHEMA": "RationalTime.1", "rate": 24.0, "value": 48.0 }
            },
            "active_media_reference_key": "DEFAULT_MEDIA",
            "media_references": {
              "DEFAULT_MEDIA": {
                "OTIO_SCHEMA": "ExternalReference.1",
                "target_url": "file:///camera/A001C001.mxf",
                "available_range": {
                  "OTIO_SCHEMA": "TimeRange.1",
                  "start_time": { "OTIO_SCHEMA": "RationalTime.1", "rate": 24.0, "value": 864000.0 },
                  "duration": { "OTIO_SCHEMA": "RationalTime.1", "rate": 24.0, "value": 720.0 }
                }
              }
            }
          },
          {
            "OTIO_SCHEMA": "Transition.1",
            "transition_type": "SMPTE_Dissolve",
            "in_offset": { "OTIO_SCHEMA": "RationalTime.1", "rate": 24.0, "value": 12.0 },
            "out_offset": { "OTIO_SCHEMA": "RationalTime.1", "rate": 24.0, "value": 12.0 }
          },
          {
            "OTIO_SCHEMA": "Clip.2",
            "name": "Street",
            "source_range": {
              "OTIO_SCHEMA": "TimeRange.1",
              "start_time": { "OTIO_SCHEMA": "RationalTime.1", "rate": 24.0, "value": 950640.0 },
              "duration": { "OTIO_SCHEMA": "RationalTime.1", "rate": 24.0, "value": 120.0 }
            },
            "active_media_reference_key": "DEFAULT_MEDIA",
            "media_references": {
              "DEFAULT_MEDIA": {
                "OTIO_SCHEMA": "ExternalReference.1",
                "target_url": "file:///camera/A002C004.mxf",
                "available_range": {
                  "OTIO_SCHEMA": "TimeRange.1",
                  "start_time": { "OTIO_SCHEMA": "RationalTime.1", "rate": 24.0, "value": 950400.0 },
                  "duration": { "OTIO_SCHEMA": "RationalTime.1", "rate": 24.0, "value": 720.0 }
                }
              }
            }
          },
          {
            "OTIO_SCHEMA": "Clip.2",
            "name": "Unused take",
            "source_range": {
              "OTIO_SCHEMA": "TimeRange.1",
              "start_time": { "OTIO_SCHEMA": "RationalTime.1", "rate": 24.0, "value": 950400.0 },
              "duration": { "OTIO_SCHEMA": "RationalTime.1", "rate": 24.0, "value": 48.0 }
            },
            "active_media_reference_key": "DEFAULT_MEDIA",
            "media_references": {
              "DEFAULT_MEDIA": {
                "OTIO_SCHEMA": "ExternalReference.1",
                "target_url": "file:///camera/A002C005.mxf",
                "available_range": {
                  "OTIO_SCHEMA": "TimeRange.1",
                  "start_time": { "OTIO_SCHEMA": "RationalTime.1", "rate": 24.0, "value": 950400.0 },
                  "duration": { "OTIO_SCHEMA": "RationalTime.1", "rate": 24.0, "value": 720.0 }
                }
              }
            }
          },
          {
            "OTIO_SCHEMA": "Clip.2",
            "name": "Running",
            "source_range": {
              "OTIO_SCHEMA": "TimeRange.1",
              "start_time": { "OTIO_SCHEMA": "RationalTime.1", "rate": 24.0, "value": 1209696.0 },
              "duration": { "OTIO_SCHEMA": "RationalTime.1", "rate": 24.0, "value": 48.0 }
            },
            "effects": [
              {
                "OTIO_SCHEMA": "LinearTimeWarp.1",
                "effect_name": "LinearTimeWarp",
                "time_scalar": 0.5
              }
            ],
            "active_media_reference_key": "DEFAULT_MEDIA",
            "media_references": {
              "DEFAULT_MEDIA": {
                "OTIO_SCHEMA": "ExternalReference.1",
                "target_url": "file:///camera/A003C002.mxf",
                "available_range": {
                  "OTIO_SCHEMA": "TimeRange.1",
                  "start_time": { "OTIO_SCHEMA": "RationalTime.1", "rate": 24.0, "value": 1209600.0 },
                  "duration": { "OTIO_SCHEMA": "RationalTime.1", "rate": 24.0, "value": 720.0 }
                }
              }
            }
          }
        ]
      },
      {
        "OTIO_SCHEMA": "Track.1",
        "name": "V2",
        "kind": "Video",
        "children": [
          {
            "OTIO_SCHEMA": "Clip.2",
            "name": "Old angle",
            "source_range": {
              "OTIO_SCHEMA": "TimeRange.1",
              "start_time": { "OTIO_SCHEMA": "RationalTime.1", "rate": 24.0, "value": 864000.0 },
              "duration": { "OTIO_SCHEMA": "RationalTime.1", "rate": 24.0, "value": 96.0 }
            },
            "enabled": false,
            "active_media_reference_key": "DEFAULT_MEDIA",
            "media_references": {
              "DEFAULT_MEDIA": {
                "OTIO_SCHEMA": "ExternalReference.1",
                "target_url": "file:///camera/B001C001.mxf",
                "available_range": {
                  "OTIO_SCHEMA": "TimeRange.1",
                  "start_time": { "OTIO_SCHEMA": "RationalTime.1", "rate": 24.0, "value": 864000.0 },
                  "duration": { "OTIO_SCHEMA": "RationalTime.1", "rate": 24.0, "value": 720.0 }
                }
              }
            }
          },
          {
            "OTIO_SCHEMA": "Gap.1",
            "source_range": {
              "OTIO_SCHEMA": "TimeRange.1",
              "start_time": { "OTIO_SCHEMA": "RationalTime.1", "rate": 24.0, "value": 0.0 },
              "duration": { "OTIO_SCHEMA": "RationalTime.1", "rate": 24.0, "value": 48.0 }
            }
          },
          {
            "OTIO_SCHEMA": "Clip.2",
            "name": "Phone screen",
            "source_range": {
              "OTIO_SCHEMA": "TimeRange.1",
              "start_time": { "OTIO_SCHEMA": "RationalTime.1", "rate": 24.0, "value": 1036848.0 },
              "duration": { "OTIO_SCHEMA": "RationalTime.1", "rate": 24.0, "value": 48.0 }
            },
            "effects": [
              {
                "OTIO_SCHEMA": "Effect.1",
                "effect_name": "Resize"
              }
            ],
            "active_media_reference_key": "DEFAULT_MEDIA",
            "media_references": {
              "DEFAULT_MEDIA": {
                "OTIO_SCHEMA": "ExternalReference.1",
                "target_url": "file:///camera/B002C003.mxf",
                "available_range": {
                  "OTIO_SCHEMA": "TimeRange.1",
                  "start_time": { "OTIO_SCHEMA": "RationalTime.1", "rate": 24.0, "value": 1036800.0 },
                  "duration": { "OTIO_SCHEMA": "RationalTime.1", "rate": 24.0, "value": 720.0 }
                }
              }
            }
          },
          {
            "OTIO_SCHEMA": "Gap.1",
            "source_range": {
              "OTIO_SCHEMA": "TimeRange.1",
              "start_time": { "OTIO_SCHEMA": "RationalTime.1", "rate": 24.0, "value": 0.0 },
              "duration": { "OTIO_SCHEMA": "RationalTime.1", "rate": 24.0, "value": 24.0 }
            }
          },
          {
            "OTIO_SCHEMA": "Stack.1",
            "name": "Flashback",
            "source_range": {
              "OTIO_SCHEMA": "TimeRange.1",
              "start_time": { "OTIO_SCHEMA": "RationalTime.1", "rate": 24.0, "value": 24.0 },
              "duration": { "OTIO_SCHEMA": "RationalTime.1", "rate": 24.0, "value": 48.0 }
            },
            "children": [
              {
                "OTIO_SCHEMA": "Track.1",
                "name": "V1",
                "kind": "Video",
                "children": [
                  {
                    "OTIO_SCHEMA": "Clip.2",
                    "name": "Beach",
                    "source_range": {
                      "OTIO_SCHEMA": "TimeRange.1",
                      "start_time": { "OTIO_SCHEMA": "RationalTime.1", "rate": 24.0, "value": 1296120.0 },
                      "duration": { "OTIO_SCHEMA": "RationalTime.1", "rate": 24.0, "value": 96.0 }
                    },
                    "active_media_reference_key": "DEFAULT_MEDIA",
                    "media_references": {
                      "DEFAULT_MEDIA": {
                        "OTIO_SCHEMA": "ExternalReference.1",
                        "target_url": "file:///camera/B001C007.mxf",
                        "available_range": {
                          "OTIO_SCHEMA": "TimeRange.1",
                          "start_time": { "OTIO_SCHEMA": "RationalTime.1", "rate": 24.0, "value": 1296000.0 },
                          "duration": { "OTIO_SCHEMA": "RationalTime.1", "rate": 24.0, "value": 720.0 }
                        }
                      }
                    }
                  }
                ]
              }
            ]
          }
        ]
      }
    ]
  }
}
